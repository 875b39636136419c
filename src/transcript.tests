const good_result = "result cleaned_flux=82.5 clean_membrane_flux=1e2"

fn transcript_of(lines: [Str]) -> Transcript {
  var transcript = Transcript.new()
  for line in lines { transcript.add_line(line) }
  transcript
}

fn flaw_in(lines: [Str]) -> Flaw? {
  if transcript_of(lines).reported is :flawed(flaw) { flaw } else { none }
}

test "the fluxes are found by name" {
  line = each(good_result, "  result\tclean_membrane_flux=1e2   cleaned_flux=82.5 ")
  :fluxes(fluxes) = transcript_of(["soaking", line, "bye"]).reported else panic("it's well formed")
  expect fluxes.cleaned.text == "82.5" and fluxes.cleaned.value.to_fixed(1) == "82.5"
  expect fluxes.clean_membrane.text == "1e2" and fluxes.clean_membrane.value.to_fixed(1) == "100.0"
}

test "the last progress line is kept" {
  expect transcript_of([good_result]).last_progress is none
  expect transcript_of(["fouling", " soak 40% ", "", good_result]).last_progress == "soak 40%"
}

test "only a progress line that's over the limit loses its middle" {
  expect transcript_of(["é".repeat(150)]).last_progress == "é".repeat(150)
  expect transcript_of(["é".repeat(150) + "!"]).last_progress
    == "{"é".repeat(73)} ... {"é".repeat(73)}!"
}

expect flaw_in([]) == :no_result

expect flaw_in(["results are coming", "no result cleaned_flux=1 clean_membrane_flux=2"])
  == :no_result

expect flaw_in([good_result, good_result]) == :two_results
expect flaw_in([good_result, "result"]) == :two_results
expect flaw_in(["result", good_result]) == :bad_fields
expect flaw_in(["result 82.5 100"]) == :bad_fields
expect flaw_in(["result cleaned_flux=1"]) == :bad_fields
expect flaw_in(["result cleaned_flux=1 cleaned_flux=2"]) == :bad_fields
expect flaw_in(["{good_result} cleaned_flux=2"]) == :bad_fields
expect flaw_in(["result cleaned_flux=nan clean_membrane_flux=1"]) == :bad_number
expect flaw_in(["result cleaned_flux=1 clean_membrane_flux=inf"]) == :bad_number
expect flaw_in(["result cleaned_flux= clean_membrane_flux=1"]) == :bad_number

test "a line that was too long spoils a result before it or after it" {
  var transcript = transcript_of([each("", good_result)])
  transcript.add_long_line()
  transcript.add_line(each("", good_result))
  expect transcript.reported is :flawed(:long_line)
}
