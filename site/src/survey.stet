// A plan with its walks measured, and the words that the screens use for its squares.
import unicode
import ../../share/booth { Booth }
import ../../share/corners
import ../../share/plan { Plan, Spot, Square }
import ../../share/walks

// `names` has the exhibitors that the viewer may know, by id.
pub data Survey { plan: Plan, limit: Int, names: Map<Text, Text>, lengths: Map<Spot, Int> }

pub fn Survey.new(plan: Plan, limit: Int, names: Map<Text, Text>) -> Survey {
  Survey { plan, limit, names, lengths: walks.measure(plan) }
}

// For any square of a booth, this is the route from its worst-placed one.
pub fn Survey.route(self, spot: Spot) -> List<Spot> {
  walks.route(@plan, @lengths, walks.worst_placed(@lengths, @plan.outline_at(spot)))
}

// All that's shown about one square, or about the whole of a joined booth.
pub data Tile {
  key spot: Spot,  // the top left
  outline: Booth,
  square: Square,
  exhibitor: Text?,
  walk: Int?,
  walk_start: Spot,
  is_corner: Bool,
  is_out_of_reach: Bool,  // For an aisle, this says that a booth beside it would be too far.
}

pub fn Survey.tile(self, spot: Spot) -> Tile? {
  square = try @plan.at(spot)
  outline = @plan.outline_at(spot)
  walk_start = walks.worst_placed(@lengths, outline)
  walk = @lengths.get(walk_start)
  Tile {
    spot: outline.top_left(),
    outline,
    square,
    exhibitor: if square.exhibitor() is some(id) { @names.get(id) } else { none },
    walk,
    walk_start,
    is_corner: corners.is_corner(@plan, outline),
    is_out_of_reach: match square {
      :free_booth | :assigned_booth(_) | :joined_booth(_, _) => not walks.is_within(walk, @limit)
      :aisle => not walks.is_within(walk, @limit - 1)
      :pillar | :exit => false
    },
  }
}

// The tiles that begin in this row.
pub fn Survey.row(self, row: plan.Row) -> List<Tile> {
  var tiles = List<Tile>()
  for column in 0..@plan.columns {
    spot = Spot { column, row }
    if @plan.outline_at(spot).top_left() == spot and @tile(spot) is some(tile) { tiles.push(tile) }
  }

  tiles
}

pub fn Tile.title(self) -> Text {
  match @square {
    :aisle => "Aisle"
    :pillar => "Pillar"
    :exit => "Exit"
    :free_booth | :assigned_booth(_) | :joined_booth(_, _) => if @is_corner {
      "Corner booth"
    } else {
      "Booth"
    }
  }
}

pub fn Tile.holder(self) -> Text {
  if @square.exhibitor() is none { "Not assigned" } else { @exhibitor else "Another exhibitor" }
}

pub fn Tile.walk_words(self) -> Text {
  length = @walk else return "No way to an exit"
  words: Text = "{squares(length)} to an exit"
  if @outline.is_single() { words } else { "{words} from {@walk_start.label()}" }
}

// What a screen reader says, as in "C4, Corner booth, Acme, 5 squares to an exit".
pub fn Tile.description(self) -> Text {
  start: Text = "{@outline.label()}, {@title()}"
  if not @square.is_booth() { return start }
  "{start}, {@holder()}, {@walk_words()}{if @is_out_of_reach { ", fails" } else { "" }}"
}

pub fn squares(count: Int) -> Text { count.with_noun("square", "squares") }

// The first letters of a name's first two words, or the first two letters of its only one.
pub fn initials(name: Str) -> Text {
  words = name.words().list().filter(word => word != "&")
  letters = match words {
    [first, second, ..] => first_chars(first, 1) + first_chars(second, 1)
    else => first_chars(name.trim(), 2)
  }

  unicode.upper(letters)
}

fn first_chars(text: Str, count: Int) -> Text {
  var start = ""
  for char in text.chars {
    if start.char_count() < count { start.push_char(char) }
  }

  start
}

expect initials("Oak & Ember Grills") == "OE"
expect initials("élan") == "ÉL"
