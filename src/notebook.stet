// The caller's notes. This module can't see the scripts, so it knows only what it's been given.
import unicode
import ./keypad { Button }
import ./places { Place }
import ./switchboard { Heard, Prompt, Recording, Step }

// One thing worth writing down.
pub type Finding =
  | recording(Recording)
  | aside(place: Place, text: Text)
  | outcome(step: Step, to: Place)

pub spec fn is_part_of(finding: Finding, heard: Heard) -> Bool {
  match finding {
    :recording(recording) => recording == heard.recording
    :aside(place, text) => place == heard.recording.place and heard.asides.has(text)
    :outcome(step, to) => heard.step == step and to == heard.recording.place
  }
}

fn findings_in(heard: Heard) -> List<Finding> {
  claim every finding: Finding { result.has(finding) == is_part_of(finding, heard) }

  place = heard.recording.place
  var findings: List<Finding> = [:recording(heard.recording)]
  findings.append(heard.asides.map(text => Finding.aside(place, text)))
  if heard.step is some(step) { findings.push(:outcome(step, place)) }
  findings
}

// Each finding is kept with the shortest sequence of buttons after which it has been heard.
pub type Notebook { pub readonly notes: Map<Finding, List<Button>> = Map() }

pub fn Notebook.new() -> Notebook { Notebook {} }

pub spec fn Notebook.has_within(self, finding: Finding, limit: Int) -> Bool {
  @notes.get(finding) is some(route) and route.size <= limit
}

pub fn Notebook.write(edit self, heard: Heard, route: [Button]) {
  claim every finding: Finding {
    @notes.has(finding) == ((old @notes).has(finding) or is_part_of(finding, heard))
  }

  claim every finding, noted in @notes {
    (old @notes).get(finding) == noted or (noted == route and is_part_of(finding, heard))
  }

  // No note's route gets longer, and none of those just heard is left with a longer one than this.
  claim every finding, known in old @notes { @has_within(finding, known.size) }
  claim every finding: Finding {
    if is_part_of(finding, heard) { @has_within(finding, route.size) }
  }

  findings = findings_in(heard)
  for at, finding in findings {
    invariant every done in findings[..at] { @has_within(done, route.size) }

    if @notes.get(finding) is some(known) and known.size <= route.size { continue }
    @notes[finding] = route
  }
}

pub data Aside { text: Text, route: List<Button> }
pub data Outcome { button: Button, remark: Text, to: Place, route: List<Button> }

// All that's been heard in one place, and where its buttons have been known to lead.
pub data Page {
  recording: Recording,
  route: List<Button>,
  asides: List<Aside> = [],
  outcomes: List<Outcome> = [],
}

pub fn Page.prompt_for(self, button: Button) -> read Prompt? {
  @recording.prompts.first_where(prompt => prompt.button == button)
}

// The place whose page a finding belongs on.
pub spec fn place_of(finding: Finding) -> Place {
  match finding {
    :recording(recording) => recording.place
    :aside(place, _) => place
    :outcome(step, _) => step.from
  }
}

// The page has this finding, and gives this route for it.
pub spec fn Page.gives(self, finding: Finding, route: [Button]) -> Bool {
  place_of(finding) == @recording.place and match finding {
    :recording(recording) => @recording == recording and @route == route
    :aside(_, text) => @asides.has(Aside { text, route })
    :outcome(step, to) =>
      @outcomes.has(Outcome { button: step.button, remark: step.remark, to, route })
  }
}

// The page has all the asides and outcomes that are noted for its place, and nothing that isn't.
spec fn Notebook.is_copied_to(self, page: Page) -> Bool {
  place = page.recording.place
  @notes.get(:recording(page.recording)) == page.route
    and (every aside in page.asides { @notes.get(:aside(place, aside.text)) == aside.route })
    and (every outcome in page.outcomes {
      step = Step { from: place, button: outcome.button, remark: outcome.remark }
      @notes.get(:outcome(step, outcome.to)) == outcome.route
    })
    and every finding, route in @notes {
      if place_of(finding) == place and finding is not :recording(_) { page.gives(finding, route) }
    }
}

fn Notebook.page(self, recording: Recording, first_route: [Button]) -> Page {
  proved require @notes.get(:recording(recording)) == first_route
  claim result.recording == recording and @is_copied_to(result)

  var page = Page { recording, route: first_route }
  for finding, route in @notes {
    invariant every aside in page.asides {
      @notes.get(:aside(recording.place, aside.text)) == aside.route
    }

    invariant every outcome in page.outcomes {
      step = Step { from: recording.place, button: outcome.button, remark: outcome.remark }
      @notes.get(:outcome(step, outcome.to)) == outcome.route
    }

    match finding {
      :aside(place, text) if place == recording.place => page.asides.push(Aside { text, route })
      :outcome(step, to) if step.from == recording.place =>
        page.outcomes.push(Outcome { button: step.button, remark: step.remark, to, route })
      else => {}
    }
  }

  page
}

// Returns a page for each place that's been heard, by department and then in order of discovery.
pub fn Notebook.pages(self) -> List<Page> {
  claim every page in result { @is_copied_to(page) }
  claim every recording: Recording {
    if @notes.has(:recording(recording)) {
      any page in result { page.recording == recording }
    }
  }

  var pages = List<Page>()
  for finding, route in @notes {
    invariant every recording: Recording {
      if @notes.has(:recording(recording)) and not _rest.has(:recording(recording)) {
        any page in pages { page.recording == recording }
      }
    }

    if finding is :recording(recording) { pages.push(@page(recording, route)) }
  }

  pages.sort_by(page => Int(page.recording.place.department))
  pages
}

// Returns each place that this button has been known to lead to from here.
pub fn Notebook.destinations(self, from: Place, button: Button) -> List<Place> {
  claim every to: Place {
    result.has(to) == any step: Step {
      step.from == from and step.button == button and @notes.has(:outcome(step, to))
    }
  }

  claim every to in result { result.count_of(to) == 1 }

  var places = List<Place>()
  for finding, _ in @notes {
    invariant every to in places {
      any step: Step {
        step.from == from and step.button == button and @notes.has(:outcome(step, to))
      }
    }

    invariant every seen, _ in @notes {
      if not _rest.has(seen)
          and seen is :outcome(step, to)
          and step.from == from
          and step.button == button {
        places.has(to)
      }
    }

    if finding is :outcome(step, to) and step.from == from and step.button == button {
      places.push_unique(to)
    }
  }

  places
}

// It leaves out the routes, or a search for "dial" or an extension's number would drown in them.
fn Page.searchable_text(self) -> Text {
  var parts: List<Text> = [@recording.place.heading(), @recording.speech]
  for prompt in @recording.prompts { parts.push("{prompt.button.symbol} {prompt.label}") }
  for aside in @asides { parts.push(aside.text) }
  for outcome in @outcomes {
    parts.push("{outcome.button.symbol} {outcome.remark} {outcome.to.title}")
  }

  parts.join(" ")
}

// The rule for every search. The words may be in any order and either case, or inside other words.
pub fn has_every_word(text: Str, query: Str) -> Bool {
  lowered = unicode.lower(text)
  unicode.lower(query).words().all(word => lowered.contains(word))
}

// Returns the pages that have every word of the query.
pub fn Notebook.search(self, query: Str) -> List<Page> {
  claim every page in result { @is_copied_to(page) }

  @pages().filter(page => has_every_word(page.searchable_text(), query))
}
