// Sums up what each call says of a large graph, and times it.

import dataflow {
  BigStarved, BufferTooLarge, Graph, Inconsistent, Starved, Term, TooLong, TooManyMentions,
}

pub data Answer { shape: Text, text: Text, time: Duration }
pub data WrongAnswer { shape: Text, answer: Text }

// Prints the summary, and how long it took to get.
pub fn timed<E>(shape: Str, summary: fn() -> Text fails E) -> Answer fails E {
  started = Clock.monotonic()
  text = summary()
  time = Clock.monotonic() - started
  Console.print("{shape}: {text}, in {time.ms()} ms")
  Answer { shape, text, time }
}

pub fn Answer.verify(self, is_right: Bool) {
  if not is_right { fail WrongAnswer { shape: @shape, answer: @text } }
}

pub fn flat_summary(graph: Graph, max_runs: Size) -> Text {
  found = dataflow.schedule(graph, max_runs) catch problem {
    return match problem {
      Inconsistent(conflict) => "{conflict.steps.size} edges disagree"
      Starved(starved) => "{starved.shortages.size} edges starve"
      TooLong(refusal) => "a length of {refusal.needed.bit_length()} bits"
      BufferTooLarge(_) => "{problem}"
    }
  }

  "{found.order.size} runs, {found.buffers.sum()} items"
}

pub fn nested_summary(graph: Graph, max_mentions: Size) -> Text {
  plan = dataflow.nested_schedule(graph, max_mentions) catch problem {
    return match problem {
      Inconsistent(conflict) => "{conflict.steps.size} edges disagree"
      BigStarved(starved) => "{starved.shortages.size} edges starve"
      TooManyMentions(refusal) => "{refusal.enough} mentions are enough"
    }
  }

  "{mentions_in(graph, plan.form)} mentions"
}

// This also totals the buffers, so it's for graphs whose rates are small.
pub fn fitted_summary(graph: Graph, max_mentions: Size, max_count: Int) -> Text {
  plan = dataflow.nested_schedule_within(graph, max_mentions, max_count) catch TooManyMentions(_) {
    return "too long"
  }

  room = plan.buffers.sum(buffer => Int(buffer.to_u64() else panic("the rates are small")))
  "{mentions_in(graph, plan.form)} mentions, {room} items"
}

fn mentions_in(graph: Graph, form: [Term]) -> Int {
  dataflow.form_text(graph, form).words().count()
}
