// Finds a page's cut before it waits for its turn, so that a cut's products share one queue. With a
// statement for each page, a rush would hold every connection before it had queued. So one
// statement answers all who are asking. Nothing is remembered, so no answer predates its question.
import server/db
import ./access
import ./cuts { Member }
import ./turns

type Progress = asked(Text) | answered(Text?)

pub type OpenQuestions { last_number: u64 = 0, by_number: Map<u64, Progress> = Map() }

pub locked port Questions = OpenQuestions { ask, withdraw, progress, unanswered, answer }

pub fn OpenQuestions.new() -> OpenQuestions { OpenQuestions {} }

fn OpenQuestions.ask(edit self, product_id: Text) -> u64 {
  @last_number += 1
  @by_number[@last_number] = :asked(product_id)
  @last_number
}

fn OpenQuestions.withdraw(edit self, number: u64) { _ = @by_number.swap_remove(number) }

fn OpenQuestions.progress(self, number: u64) -> Progress? { @by_number.get(number) }

fn OpenQuestions.unanswered(self) -> List<(u64, Text)> {
  @by_number.filter_map((number, progress) => {
    if progress is :asked(product_id) { (number, product_id) } else { none }
  })
}

fn OpenQuestions.answer(edit self, cut_ids: List<(u64, Text?)>) {
  for (number, cut_id) in cut_ids {
    if @by_number.has(number) { @by_number[number] = :answered(cut_id) }
  }
}

unique type Question { number: u64 } cleanup Questions.withdraw(number)

// `queue` is the cut's, or the product's own if it was in none.
pub data Lookup { queue: turns.Queue, took: Duration }

pub fn find(product_id: Text) -> Lookup {
  start = Clock.monotonic()
  question = Question { number: Questions.ask(product_id) }

  turns.run_lookup(() => {
    if Questions.progress(question.number) is some(:asked(_)) { answer_everyone() }
  })

  some(:answered(cut_id)) = Questions.progress(question.number)
    else panic("a question is answered by the first lookup that follows it")
  queue: turns.Queue = if cut_id is some(id) { :cut(id) } else { :product(product_id) }
  Lookup { queue, took: Clock.monotonic() - start }
}

fn answer_everyone() {
  asked = Questions.unanswered()
  product_ids = Set.of(asked.map(((_, product_id)) => product_id)).keys()
  members = db.all<Member>("select * from {access.members()} where product_id = any({product_ids})")
  cut_ids = Map.of(members, member => (member.product_id, member.cut_id))
  Questions.answer(asked.map(((number, product_id)) => (number, cut_ids.get(product_id))))
}
