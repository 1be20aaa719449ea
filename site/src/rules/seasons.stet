// The four seasons of three whole months each, in either hemisphere.
import json { Json }
import time

pub type Hemisphere = northern | southern
pub Hemisphere is Json

pub table Season | label: Str | first_northern_month: Int {
  spring         | "Spring"   | 3
  summer         | "Summer"   | 6
  autumn         | "Autumn"   | 9
  winter         | "Winter"   | 12
}

pub Season is Json

pub fn Season.of(date: time.Date, hemisphere: Hemisphere) -> Season {
  claim (date.month - result.first_month(hemisphere)).floor_mod(12) < 3

  month = if hemisphere == :northern { Int(date.month) } else { (date.month + 5) % 12 + 1 }
  match month {
    3..=5 => :spring
    6..=8 => :summer
    9..=11 => :autumn
    else => :winter
  }
}

pub fn Season.first_month(self, hemisphere: Hemisphere) -> Int {
  match hemisphere {
    :northern => @first_northern_month
    :southern => (@first_northern_month + 5) % 12 + 1
  }
}

// How many changes of season there are before this one comes, which is 0 while it's here.
pub fn Season.wait_from(self, current: Season) -> Int { (Int(self) - Int(current)).floor_mod(4) }
