// What a caller is told about a mistake in a survey. intake.stet and checks.stet find them.

// Callers see each fault as its row's number, so a new one goes at the end.
pub table Fault          | complaint: Str {
  no_areas               | "has no areas"
  too_valuable           | "is worth more than a 64-bit total can hold, so use a larger unit"
  no_separation          | "has a safe gap or a wall rating of 0"
  sprinklers_need_more   | "needs more separation with sprinklers than without"
  unknown_hazard         | "refers to a hazard that isn't in the table"
  outline_crosses_itself | "has an outline that crosses itself"
  outline_is_flat        | "has an outline that encloses nothing"
  unknown_area           | "refers to an area that isn't on the site"
  empty_side             | "has no area on one of its sides"
  area_on_both_sides     | "has the same area on both sides"
  unknown_department     | "refers to a department that isn't on the site"
  negative_figure        | "has a negative figure"
  coordinate_too_far     | "has a coordinate more than 1,000 km from the origin"
  name_not_utf8          | "has a name that isn't UTF-8"
  figure_left_out        | "leaves out a figure"
  too_little_supply      | "has regular shares that total less than 100"
  supplier_listed_twice  | "lists a supplier twice"
  supplies_itself        | "has its customer as one of several suppliers"
  share_out_of_range     | "has a share that isn't from 1 to 100"
  leak_out_of_range      | "has a leak whose percent isn't from 1 to 100"
  wrong_unit             | "has a figure that seems to be in the wrong unit"
  no_fire_reaches        | "has a daily value, but has no areas and is the customer of no link"
}

// The part of the survey that has a fault, by its position.
pub type Subject = site | hazard(Size) | area(Size) | wall(Size) | department(Size) | link(Size)

pub data Refusal { fault: Fault, subject: Subject, message: Text }

// A fault that has yet to be placed. `detail` says where it is within its part.
pub data Mistake { fault: Fault, detail: Text? = none }

// Refuses the survey for this mistake in one of its parts. Leave out the part's name if it has none
// that can be quoted, and the message then only gives its position.
pub fn Mistake.placed(self, subject: Subject, name: Str? = none) -> Refusal {
  var message: Text = match subject {
    :site => "the site"
    :hazard(at) | :area(at) | :wall(at) | :department(at) | :link(at) => "{subject.name} {at}"
  }

  if name is some(text) { message.add(" ({text})") }
  message.add(" {@fault.complaint}")
  if @detail is some(text) { message.add(": {text}") }
  Refusal { fault: @fault, subject, message }
}
