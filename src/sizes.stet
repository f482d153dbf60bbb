// The sizes that a town's parking code asks for, which the planner can change.
import ./standards { Angle, Kind, Rectangle, foot }
import ./tape { feet_and_inches }

// Lengths are in inches. A compact stall is also no wider or longer than a standard one.
pub table Setting | title: Str                        | low: Int     | high: Int | step: Int {
  standard_width  | "Standard stall's width"          | 8 * foot     | 10 * foot | 1
  standard_length | "Standard stall's length"         | 16 * foot    | 20 * foot | 1
  compact_width   | "Compact stall's width"           | 7 * foot + 6 | 10 * foot | 1
  compact_length  | "Compact stall's length"          | 15 * foot    | 20 * foot | 1
  behind_90       | "Aisle behind 90°"                | 20 * foot    | 30 * foot | 6
  behind_75       | "Aisle behind 75°"                | 18 * foot    | 30 * foot | 6
  behind_60       | "Aisle behind 60°"                | 14 * foot    | 30 * foot | 6
  behind_45       | "Aisle behind 45°"                | 11 * foot    | 30 * foot | 6
  behind_30       | "Aisle behind 30°"                | 11 * foot    | 30 * foot | 6
  two_way         | "Narrowest two-way aisle"         | 20 * foot    | 30 * foot | 6
  one_way         | "Narrowest one-way aisle"         | 11 * foot    | 30 * foot | 6
  compact_percent | "Most stalls that may be compact" | 0            | 100       | 1
}

pub fn Setting.allows(self, value: Int) -> Bool { @low <= value <= @high and value % @step == 0 }

pub fn Setting.shown(self, value: Int) -> Text {
  if self is :compact_percent { "{value}%" } else { feet_and_inches(value) }
}

pub data Sizes {
  standard_width: Int where Setting.standard_width.allows(it) = 9 * foot,
  standard_length: Int where Setting.standard_length.allows(it) = 18 * foot,
  compact_width: Int where Setting.compact_width.allows(it) = 8 * foot,
  compact_length: Int where Setting.compact_length.allows(it) = 16 * foot,
  behind_90: Int where Setting.behind_90.allows(it) = 24 * foot,
  behind_75: Int where Setting.behind_75.allows(it) = 22 * foot,
  behind_60: Int where Setting.behind_60.allows(it) = 18 * foot,
  behind_45: Int where Setting.behind_45.allows(it) = 14 * foot,
  behind_30: Int where Setting.behind_30.allows(it) = 12 * foot,
  two_way: Int where Setting.two_way.allows(it) = 24 * foot,
  one_way: Int where Setting.one_way.allows(it) = 12 * foot,
  compact_percent: Int where Setting.compact_percent.allows(it) = 25,
}
  where compact_width <= standard_width, "a compact stall can't be wider than a standard one",
    compact_length <= standard_length, "a compact stall can't be longer than a standard one"

pub fn Sizes.get(self, setting: Setting) -> Int {
  match setting {
    :standard_width => @standard_width
    :standard_length => @standard_length
    :compact_width => @compact_width
    :compact_length => @compact_length
    :behind_90 => @behind_90
    :behind_75 => @behind_75
    :behind_60 => @behind_60
    :behind_45 => @behind_45
    :behind_30 => @behind_30
    :two_way => @two_way
    :one_way => @one_way
    :compact_percent => @compact_percent
  }
}

pub fn Sizes.range(self, setting: Setting) -> Text {
  high = match setting {
    :compact_width => @standard_width
    :compact_length => @standard_length
    else => setting.high
  }

  "{setting.shown(setting.low)} to {setting.shown(high)}"
}

pub type Refusal = out_of_range | compact_is_wider | compact_is_longer

// Fails, and changes nothing, if that would put any size outside its range.
pub fn Sizes.set(edit self, setting: Setting, value: Int) {
  claim if fails { self == old self } else { @get(setting) == value }
  claim every other: Setting {
    if other != setting { @get(other) == (old self).get(other) }
  }

  if not setting.allows(value) { fail Refusal.out_of_range }
  match setting {
    :standard_width if value < @compact_width => fail Refusal.compact_is_wider
    :compact_width if value > @standard_width => fail Refusal.compact_is_wider
    :standard_length if value < @compact_length => fail Refusal.compact_is_longer
    :compact_length if value > @standard_length => fail Refusal.compact_is_longer
    :standard_width => @standard_width = value
    :standard_length => @standard_length = value
    :compact_width => @compact_width = value
    :compact_length => @compact_length = value
    :behind_90 => @behind_90 = value
    :behind_75 => @behind_75 = value
    :behind_60 => @behind_60 = value
    :behind_45 => @behind_45 = value
    :behind_30 => @behind_30 = value
    :two_way => @two_way = value
    :one_way => @one_way = value
    :compact_percent => @compact_percent = value
  }
}

// The rectangle that sets the depth of a row. An accessible stall is as deep as a standard one.
pub fn Sizes.rectangle(self, kind: Kind) -> Rectangle {
  if kind is :compact {
    Rectangle { width: @compact_width, length: @compact_length }
  } else {
    Rectangle { width: @standard_width, length: @standard_length }
  }
}

pub fn Sizes.width_of(self, kind: Kind) -> Int {
  match kind {
    :standard => @standard_width
    :compact => @compact_width
    :accessible => 11 * foot
    :side_space => 5 * foot
  }
}

// The width of aisle that a car needs, to back out of a stall at that angle.
pub fn Sizes.behind(self, angle: Angle) -> Int {
  match angle {
    :deg90 => @behind_90
    :deg75 => @behind_75
    :deg60 => @behind_60
    :deg45 => @behind_45
    :deg30 => @behind_30
  }
}

// Nobody parks on this much ground inside an entrance, which is enough to get through any row.
pub fn Sizes.entrance_width(self) -> Int { @two_way }
pub fn Sizes.entrance_depth(self) -> Int { @standard_length + 3 * foot }
