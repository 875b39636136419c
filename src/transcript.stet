// Reads what one simulator prints. A line whose first word is `result` has its final figures, and
// any other line is progress.
import ./fraction { Fraction }

// `text` is the figure as the simulator printed it.
pub data Flux { text: Text, value: Fraction }
pub data Fluxes { cleaned: Flux, clean_membrane: Flux }

pub table Flaw | message: Str {
  no_result    | "it printed no result line"
  two_results  | "it printed more than one result line"
  bad_fields   | "its result line should have just cleaned_flux=N and clean_membrane_flux=N"
  bad_number   | "a flux in its result line isn't a number"
  long_line    | "it printed a line that's too long to read"
}

// What the simulator has reported so far.
pub type Reported = fluxes(Fluxes) | flawed(Flaw)

pub type Transcript {
  pub readonly reported: Reported = :flawed(:no_result),
  pub readonly last_progress: Text? = none,
}

pub fn Transcript.new() -> Transcript { Transcript {} }

pub fn Transcript.add_line(edit self, line: Str) {
  // Nothing that's printed later can make up for a malformed result.
  claim if old @reported is :flawed(flaw) and flaw is not :no_result { @reported is :flawed(_) }

  words = line.words().list()
  first_word = words.first() else return
  if first_word != "result" {
    @last_progress = line.trim()
  } else {
    @reported = match @reported {
      :flawed(:no_result) => read_result(words[1..])
      :flawed(flaw) => :flawed(flaw)
      :fluxes(_) => :flawed(:two_results)
    }
  }
}

// A line that wasn't read may have been a result, so no other result can be trusted.
pub fn Transcript.add_long_line(edit self) { @reported = :flawed(:long_line) }

fn read_result(fields: [Str]) -> Reported {
  if fields.size != 2 { return :flawed(:bad_fields) }
  cleaned = find_field(fields, "cleaned_flux=") else return :flawed(:bad_fields)
  clean_membrane = find_field(fields, "clean_membrane_flux=") else return :flawed(:bad_fields)
  :fluxes(Fluxes {
    cleaned: read_flux(cleaned) else return :flawed(:bad_number),
    clean_membrane: read_flux(clean_membrane) else return :flawed(:bad_number),
  })
}

fn find_field(fields: [Str], prefix: Str) -> Text? {
  for field in fields {
    if field.strip_prefix(prefix) is some(value) { return value }
  }

  none
}

fn read_flux(text: Str) -> Flux? { Flux { text, value: try Fraction.read(text) } }
