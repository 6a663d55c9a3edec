// Lemmas that carry an order between steps' numbers and their names.
import ./orders
import ./pipeline { Pipeline, Step }
import ./terms

// A legal order of numbers is a legal order of names, with each step in the same place.
pub proof fn naming_keeps_an_order(pipeline: Pipeline, order: [Size], named: [Text]) {
  require orders.is_legal(pipeline.dag, order)
  require named.size == order.size, every at, step in order { named[at] == pipeline.names[step] }
  claim every at, step in order { terms.place(named, pipeline.names[step]) == at }
  claim every steps: [Step] {
    if pipeline.has_steps(steps) { terms.is_legal(steps, named) }
  }

  prove every at, step in order { terms.place(named, pipeline.names[step]) == at }
  prove every name in pipeline.names { terms.place(named, name) < named.size }
  prove every step, direct in pipeline.dag.needs {
    every need in direct {
      terms.precedes(named, pipeline.names[need], pipeline.names[step])
    }
  }

  prove every steps: [Step] {
    if pipeline.has_steps(steps) { terms.is_legal(steps, named) }
  } by {
    prove every step in steps {
      pipeline.numbers.get(step.name) is some(number) and pipeline.names[number] == step.name
    }

    prove terms.is_order_of(steps, named)
  }
}
