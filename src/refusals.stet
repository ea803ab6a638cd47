// Tells a player which part of a request was refused, and why.
import error { Error }
import ./squad { Refusal }

pub fn about_field(field: Str, reason: error.Sentence, code: error.Sentence) -> Error {
  error.with_field(error.bad_request(reason, code), field)
}

// `list` is the field of the request that has the refused entry.
pub fn explain(refusal: Refusal, list: Str) -> Error {
  match refusal {
    :misplaced(entry, why) => {
      reason: error.Sentence = match why {
        :outside_home => "isn't wholly inside your home strip"
        :off_the_table => "isn't wholly on the tabletop"
        :on_a_wall => "touches a wall"
        :on_another_figure => "touches another figure"
      }

      about_field("{list}[{entry}].at", reason, "{why}")
    }
    :not_in_play(entry) => about_field("{list}[{entry}].piece", "isn't in play", "not_in_play")
    :ordered_twice(entry) =>
      about_field("{list}[{entry}].piece", "is listed twice", "ordered_twice")
    :bad_order(entry, why) => {
      reason: error.Sentence = match why.fault {
        :too_far => "goes beyond the figure's allowance"
        :too_slow => "wouldn't be finished by the end of the turn"
        :off_the_table => "goes over the edge of the tabletop"
        :into_a_wall => "runs into a wall"
      }

      about_field("{list}[{entry}].orders[{why.order}]", reason, "{why.fault}")
    }
  }
}
