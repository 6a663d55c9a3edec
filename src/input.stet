// What the caller gives: the steps as they were declared, and traces of what they really did.

// A step as it was declared. `needs` names the steps that have to finish before it starts.
pub data Step {
  name: Text,
  needs: List<Text> = [],
  inputs: List<Text> = [],
  outputs: List<Text> = [],
  // A gate keeps waiting for every step that the dependencies put before it, through any chain.
  is_gate: Bool = false,
}

pub type Milliseconds = Int where it >= 0

// What a step really touched.
pub data Trace {
  step: Text,
  reads: List<Text> = [],
  writes: List<Text> = [],
  // How long the step took. Only a rewiring uses it.
  milliseconds: Milliseconds? = none,
}

// `step` has to wait for `needs`.
pub data Dependency { step: Text, needs: Text }

pub Dependency is Shown {
  fn text(self) -> Text { "{@step} needs {@needs}" }
}

// Where each step was declared.
pub fn places_in(steps: [Step]) -> Map<Text, Size> {
  claim every name, place in result { place < steps.size and steps[place].name == name }

  var places = Map<Text, Size>()
  for at, step in steps { places[step.name] = at }

  places
}
