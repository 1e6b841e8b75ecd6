// The reasons to turn a request down. A command that's refused has written nothing.

pub type Refusal =
  | no_store
  | folder_in_use
  | bad_csv(Text)
  | certificate_taken(Text)
  | unknown_certificate(Text)
  | withdrawn(Text)
  | unknown_instrument(Text)
  | unknown_trace(Text)
  | trace_name_taken(Text)

pub fn Refusal.message(self) -> Text {
  match self {
    :no_store => "there's no store in that folder. The command init makes one"
    :folder_in_use => "that folder has other files in it, and a new store needs an empty one"
    :bad_csv(problem) => "that file can't be imported: {problem}"
    :certificate_taken(name) => "certificate {name} already records a different calibration"
    :unknown_certificate(name) => "certificate {name} was never stored"
    :withdrawn(name) => "certificate {name} is withdrawn, so reinstate it before you correct it"
    :unknown_instrument(name) => "no calibration names the instrument {name}"
    :unknown_trace(name) => "there's no saved trace named {name}"
    :trace_name_taken(name) => "the saved trace {name} is of a different fault"
  }
}
