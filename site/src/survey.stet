// A plan with its walks measured, and the words that the screens use for its squares.
import unicode
import ../../share/corners
import ../../share/plan { Plan, Spot, Square }
import ../../share/walks

// `names` has the exhibitors that the viewer may know, by id.
pub data Survey { plan: Plan, limit: Int, names: Map<Text, Text>, lengths: Map<Spot, Int> }

pub fn Survey.new(plan: Plan, limit: Int, names: Map<Text, Text>) -> Survey {
  Survey { plan, limit, names, lengths: walks.measure(plan) }
}

pub fn Survey.route(self, start: Spot) -> List<Spot> { walks.route(@plan, @lengths, start) }

// All that's shown about one square.
pub data Tile {
  key spot: Spot,
  square: Square,
  exhibitor: Text?,
  walk: Int?,
  is_corner: Bool,
  is_out_of_reach: Bool,  // For an aisle, this says that a booth beside it would be too far.
}

pub fn Survey.tile(self, spot: Spot) -> Tile? {
  square = try @plan.at(spot)
  walk = @lengths.get(spot)
  Tile {
    spot,
    square,
    exhibitor: if square.exhibitor() is some(id) { @names.get(id) } else { none },
    walk,
    is_corner: @plan.booth_at(spot) is some(booth) and corners.is_corner(@plan, booth),
    is_out_of_reach: match square {
      :free_booth | :assigned_booth(_) | :joined_booth(_, _) => not walks.is_within(walk, @limit)
      :aisle => not walks.is_within(walk, @limit - 1)
      :pillar | :exit => false
    },
  }
}

pub fn Survey.row(self, row: plan.Row) -> List<Tile> {
  var tiles = List<Tile>()
  for column in 0..@plan.columns {
    if @tile(Spot { column, row }) is some(tile) { tiles.push(tile) }
  }

  tiles
}

pub fn Tile.title(self) -> Text {
  match @square {
    :aisle => "Aisle"
    :pillar => "Pillar"
    :exit => "Exit"
    :free_booth | :assigned_booth(_) | :joined_booth(_, _) => if @is_corner {
      "Corner booth"
    } else {
      "Booth"
    }
  }
}

pub fn Tile.holder(self) -> Text {
  if @square.exhibitor() is none { "Not assigned" } else { @exhibitor else "Another exhibitor" }
}

pub fn Tile.walk_words(self) -> Text {
  if @walk is some(length) { "{squares(length)} to an exit" } else { "No way to an exit" }
}

// What a screen reader says, as in "C4, Corner booth, Acme, 5 squares to an exit".
pub fn Tile.description(self) -> Text {
  start: Text = "{@spot.label()}, {@title()}"
  if not @square.is_booth() { return start }
  "{start}, {@holder()}, {@walk_words()}{if @is_out_of_reach { ", fails" } else { "" }}"
}

pub fn squares(count: Int) -> Text { count.with_noun("square", "squares") }

// The first letters of a name's first two words, or the first two letters of its only one.
pub fn initials(name: Str) -> Text {
  words = name.words().list().filter(word => word != "&")
  letters = match words {
    [first, second, ..] => first_chars(first, 1) + first_chars(second, 1)
    else => first_chars(name.trim(), 2)
  }

  unicode.upper(letters)
}

fn first_chars(text: Str, count: Int) -> Text {
  var start = ""
  for char in text.chars {
    if start.char_count() < count { start.push_char(char) }
  }

  start
}

expect initials("Oak & Ember Grills") == "OE"
expect initials("élan") == "ÉL"
