// Reads what one simulator prints. A line whose first word is `result` has its final figures, and
// any other line is progress.
import ./fraction { Fraction }

// Every trial's last progress is kept until the report, where it has to fit in a row.
const max_progress_bytes = 300

// `text` is the figure as the simulator printed it.
pub data Flux { text: Text, value: Fraction }
pub data Fluxes { cleaned: Flux, clean_membrane: Flux }

pub table Flaw | message: Str {
  no_result    | "it printed no result line"
  two_results  | "it printed more than one result line"
  bad_fields   | "its result line should have just cleaned_flux=N and clean_membrane_flux=N"
  bad_number   | "a flux in its result line isn't a number"
  long_line    | "it printed a line that's too long to read"
}

// What the simulator has reported so far.
pub type Reported = fluxes(Fluxes) | flawed(Flaw)

pub type Transcript {
  pub readonly reported: Reported = :flawed(:no_result),
  pub readonly last_progress: Text? = none,
  pub readonly result_lines: ProofOnly<List<Text>> = proof_only([]),
  pub readonly has_long_line: ProofOnly<Bool> = proof_only(false),
}
  // In whatever order they come, a second result or a line that's too long spoils a good result.
  claim if @reported is :fluxes(_) { @result_lines.size == 1 and not @has_long_line }
  claim (@reported is :flawed(:no_result)) == (@result_lines.size == 0 and not @has_long_line)
  claim if @last_progress is some(kept) { kept.size <= max_progress_bytes }

pub spec fn is_result_line(line: Str) -> Bool {
  words = line.words().remaining()
  words.size > 0 and words[0] == "result"
}

// Whether the fields are these two fluxes, each under its own name, and nothing else.
spec fn are_given(fields: [Str], fluxes: Fluxes) -> Bool {
  fields.size == 2
    and is_given(fields, "cleaned_flux=", fluxes.cleaned)
    and is_given(fields, "clean_membrane_flux=", fluxes.clean_membrane)
}

spec fn is_given(fields: [Str], prefix: Str, flux: Flux) -> Bool {
  (any field in fields { field.bytes == prefix.bytes + flux.text.bytes })
    and Fraction.read(flux.text) is some(value)
    and identical(value, flux.value)
}

pub fn Transcript.new() -> Transcript {
  claim result.result_lines.size == 0 and not result.has_long_line

  Transcript {}
}

pub fn Transcript.add_line(edit self, line: Str) {
  // Nothing that's printed later can make up for a malformed result.
  claim if old @reported is :flawed(flaw) and flaw is not :no_result { @reported is :flawed(_) }

  // Every result line is counted, and progress neither makes a result nor spoils one.
  claim @has_long_line == old @has_long_line
  claim if is_result_line(line) {
    @result_lines == old @result_lines + [line]
  } else {
    @result_lines == old @result_lines and identical(@reported, old @reported)
  }

  claim if is_result_line(line) and @reported is :fluxes(fluxes) {
    are_given(line.words().list()[1..], fluxes)
  }

  words = line.words().list()
  first_word = words.first() else return
  if first_word != "result" {
    @last_progress = shortened(line.trim())
  } else {
    @reported = match @reported {
      :flawed(:no_result) => read_result(words[1..])
      :flawed(flaw) => :flawed(flaw)
      :fluxes(_) => :flawed(:two_results)
    }

    @result_lines = proof_only(@result_lines + [line])
  }
}

// It keeps both ends, since a progress bar that's redrawn on one line has its latest state last.
fn shortened(line: Str) -> Text {
  if line.size <= max_progress_bytes { return line }
  gap = " ... "
  half = (max_progress_bytes - gap.size) / 2
  line.first_bytes(half) + gap + line.last_bytes(half)
}

// A line that wasn't read may have been a result, so no other result can be trusted.
pub fn Transcript.add_long_line(edit self) {
  claim @has_long_line and @result_lines == old @result_lines

  @has_long_line = proof_only(true)
  @reported = :flawed(:long_line)
}

fn read_result(fields: [Str]) -> Reported {
  claim result is not :flawed(:no_result)
  claim if result is :fluxes(fluxes) { are_given(fields, fluxes) }

  if fields.size != 2 { return :flawed(:bad_fields) }
  cleaned = find_field(fields, "cleaned_flux=") else return :flawed(:bad_fields)
  clean_membrane = find_field(fields, "clean_membrane_flux=") else return :flawed(:bad_fields)
  :fluxes(Fluxes {
    cleaned: read_flux(cleaned) else return :flawed(:bad_number),
    clean_membrane: read_flux(clean_membrane) else return :flawed(:bad_number),
  })
}

fn find_field(fields: [Str], prefix: Str) -> Text? {
  for field in fields {
    if field.strip_prefix(prefix) is some(value) { return value }
  }

  none
}

fn read_flux(text: Str) -> Flux? { Flux { text, value: try Fraction.read(text) } }
