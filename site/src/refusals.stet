import calls { CallError, Problem }

// A mutation that acts on many characters gives each one's problem under its id.
pub fn problems_by_id(refusal: CallError) -> Map<Text, Text> {
  var by_id = Map<Text, Text>()
  first = Problem { field: refusal.field, message: refusal.message }
  for problem in [first] + (refusal.others else []) {
    if problem.field is some(id) { by_id[id] = problem.message }
  }

  by_id
}
