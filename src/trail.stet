// Says "which line, called from where". A run keeps one trail up to date as it goes, and each
// mistake and each dab has a copy of it.
import ./syntax { Site }

pub type Trail {
  pub readonly site: Site,
  calls: List<OpenCall> = [],  // The outermost comes first.
}

// A call that hasn't returned yet, and the line that made it.
data OpenCall { procedure: Text, site: Site }

pub fn Trail.new(take site: Site) -> Trail { Trail { site } }

// Goes to another line, within the same call.
pub fn Trail.move_to(edit self, take site: Site) { @site = site }

// Goes from the current line to the first line of a procedure.
pub fn Trail.enter(edit self, take procedure: Text, take first_line: Site) {
  @calls.push(OpenCall { procedure, site: replace(edit @site, first_line) })
}

// Goes back to the line that made the latest call.
pub fn Trail.leave(edit self) {
  call = @calls.pop() else panic("only a procedure that was entered is left")
  @site = call.site
}

pub fn Trail.is_inside(self, procedure: Str) -> Bool {
  @calls.any(call => call.procedure == procedure)
}

// Gives a line of text for each open call, with the latest first.
pub fn Trail.callers_text(self) -> Text {
  @calls.reversed().map(call => "\n  called from {call.site.text()}").join("")
}
