// The layouts and traces that several files' scenes send.
import json

// ## Layouts

// A trace has these unless a test gives it others.
pub const signals = `["idle","run","halt","gnt0","gnt1"]`

pub const groups = `
  [{"name":"state","rule":"one_hot","signals":["idle","run","halt"]},
   {"name":"grant","rule":"mutex","signals":["gnt0","gnt1"]}]
  `

pub const abc = `["a","b","c"]`

pub const reset_signals = `["rst_n","a","b","c"]`

pub fn state_unless(list: Str) -> Text {
  `[{"name":"state","rule":"one_hot","signals":["a","b","c"]` + unless_field(list) + "}]"
}

pub fn in_reset(settle: Int) -> Text { `[{"signal":"rst_n","is":"low","settle":` + "{settle}}]" }

// The field is left out if `list` is "".
pub fn unless_field(list: Str) -> Text {
  if list == "" { "" } else { ",\"unless\":{list}" }
}

pub fn new_trace(
  name: Str,
  signal_list: Str = signals,
  group_list: Str = groups,
  unless: Str = "",
) -> Text {
  rest = "\"signals\":{signal_list},\"groups\":{group_list}{unless_field(unless)}"
  "\{\"name\":{json.quote(name)},{rest}}"
}

// ## An example trace, and its report

// The columns are idle, run, halt, gnt0 and gnt1.
pub const example = "00000\n00011\n01111\n10011\n10010\n00000\n"

pub const example_report = [
  `{"group":"state","rule":"one_hot","first_cycle":0,"last_cycle":2,"witness":{"cycle":2,"kind":"both_high","signals":["run","halt"]}}`,
  `{"group":"grant","rule":"mutex","first_cycle":1,"last_cycle":3,"witness":{"cycle":1,"kind":"both_high","signals":["gnt0","gnt1"]}}`,
  `{"group":"state","rule":"one_hot","first_cycle":5,"last_cycle":5,"witness":{"cycle":5,"kind":"none_high","signals":["idle","run","halt"]}}`,
]

pub const example_summary = [
  `{"group":"state","rule":"one_hot","verdict":"broken","violations":2,"first_broken_cycle":0,"broken_cycles":4,"good_cycles":2,"excused_cycles":0,"unless":[]}`,
  `{"group":"grant","rule":"mutex","verdict":"broken","violations":1,"first_broken_cycle":1,"broken_cycles":3,"good_cycles":3,"excused_cycles":0,"unless":[]}`,
]
