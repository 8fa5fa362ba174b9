import ./plan { at, labels }

// The booth that has this name, as in "C4" or "C3–E5".
pub fn named(label: Str) -> Booth {
  (first, last) = label.cut_text("–")
  Booth.between(at(first), at(last else first)) else panic("it's too large")
}

test "a booth is named by its top left and bottom right, whichever corners it was drawn from" {
  expect Booth.between(at("E3"), at("C5"))?.label() == "C3–E5"
  expect Booth.single(at("C4")).label() == "C4"
  expect labels(named("Y19–Z20").spots()) == ["Y19", "Z19", "Y20", "Z20"]
}

test "a booth is up to 6 by 6" {
  expect Booth.between(at("A1"), at("F6")) is not none
  expect Booth.between(at("A1"), at(each("G1", "A7"))) is none
}

test "each side faces the squares along it, unless it's on the edge" {
  faced = Side.all.map(side => labels(named("B2–D3").spots_facing(side)).join(" "))
  expect faced == ["B1 C1 D1", "A2 A3", "E2 E3", "B4 C4 D4"]
  expect named("A1–B2").spots_facing(each(:top, :left)).is_empty()
  expect named("Y19–Z20").spots_facing(each(:right, :bottom)).is_empty()
}
