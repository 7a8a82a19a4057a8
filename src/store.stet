// The file that holds a comparison. It has the plan, the answers and any panel's turns, and the
// rest is worked out again each time it's read.
import io
import json { Json }
import ./comparison { Comparison, Plan, adds_answer, can_release, makes_offer, releases }
import ./panel { TasterName }
import ./rota { Offer, Turn }
import ./trays { Card, Cup, Receipt }

// With a panel, `answers` repeats those of `turns` that have been weighed.
data Saved { plan: Plan, answers: List<Cup>, turns: List<Turn>? = none }
Saved is Json { is_saved = true }

pub type Damage = unreadable(json.Error) | answers_after_the_end | impossible_turns

pub Damage is Shown {
  fn text(self) -> LogLine {
    match self {
      :unreadable(reason) => "that file doesn't hold a valid comparison: {reason}"
      :answers_after_the_end => "that file has answers after the comparison's end"
      :impossible_turns => "that file's turns don't agree with its panel and answers"
    }
  }
}

// Whether a file with these contents holds this comparison's plan, answers and turns.
spec fn holds(contents: [u8], kept: Comparison) -> Bool {
  text = json.unmarked(contents)
  saved = Saved { plan: kept.plan, answers: kept.answers, turns: kept.rota?.turns }
  is_utf8(text) and json.means_as_saved(text, saved)
}

fn encode(comparison: Comparison) -> List<u8> {
  claim holds(result, comparison)

  saved = Saved {
    plan: comparison.plan,
    answers: comparison.answers,
    turns: comparison.rota?.turns,
  }

  concat([json.encode(saved), "\n"])
}

fn decode(contents: [u8]) -> Comparison {
  claim if succeeds { holds(contents, result) }
  claim every kept: Comparison {
    if holds(contents, kept) {
      succeeds
        and result.plan == kept.plan
        and result.answers == kept.answers
        and result.rota == kept.rota
    }
  }

  saved = json.decode_saved<Saved>(contents) catch e { fail Damage.unreadable(e) }
  if saved.turns is some(turns) {
    resumed = Comparison.resume(saved.plan, turns) else fail Damage.impossible_turns
    if resumed.answers != saved.answers { fail Damage.impossible_turns }
    return resumed
  }

  if saved.plan.panel is not none { fail Damage.impossible_turns }
  var comparison = Comparison.new(saved.plan)
  for count, cup in saved.answers {
    invariant comparison.plan == saved.plan and comparison.answers == saved.answers[..count]

    card = comparison.next_card() else fail Damage.answers_after_the_end
    if not comparison.answer(card, cup) { panic("the waiting tray always takes an answer") }
  }

  comparison
}

// Whatever is saved can be read back, with the same plan, answers, turns and finding.
pub proof fn a_comparison_reads_back(comparison: Comparison) {
  claim decode(encode(comparison)).plan == comparison.plan
  claim decode(encode(comparison)).answers == comparison.answers
  claim decode(encode(comparison)).rota == comparison.rota
  claim decode(encode(comparison)).finding() == comparison.finding()
}

// Fails if the file exists, since its trays may have been poured or tasted.
pub fn create(path: Path, plan: Plan) {
  claim never uses files except [io.save_new]
  claim before io.save_new(to, contents, _) { to == path and holds(contents, Comparison.new(plan)) }
  claim if succeeds { io.save_new returned _ }

  io.save_new(path, encode(Comparison.new(plan)))
}

pub fn load(path: Path) -> Comparison {
  claim if succeeds {
    any io.read(from, _) returned contents { from == path and holds(contents, result) }
  }

  decode(io.read(path))
}

// How long to wait for another screen's save. The screen handles no keys meanwhile, not even
// Ctrl-C.
const max_wait = 3s

// What a file should hold next, and what to tell whoever asked for the change.
data Change<R> { contents: List<u8>, reply: R }

// Changes what the file holds now, so that two screens can't undo each other's work. The change is
// on the disk when this returns. If `decide` fails, the file is left alone.
fn update<R: Copy + Owned, E>(path: Path, decide: readonly fn([u8]) -> Change<R> fails E) -> R {
  claim never uses files except [io.update]
  claim before io.update(to, _, _, _) { to == path }
  claim if succeeds { io.update returned _ }

  var reply: R? = none
  io.update(path, wait: max_wait, contents => {
    claim if succeeds {
      last ask<R>(was, _) returned change and contents == was and result == change.contents
    }

    change = ask(contents else fail io.error(path, :missing), decide)
    reply = change.reply
    change.contents
  })

  reply else panic("an update that succeeds has read the file")
}

// Claims can't name a parameter's calls, so `decide` is called through this.
fn ask<R: Copy + Owned, E>(
  contents: [u8],
  decide: readonly fn([u8]) -> Change<R> fails E,
) -> Change<R> {
  claim if succeeds {
    decide(contents) returns change and identical(change, result)
  }

  decide(contents)
}

// The file holds another comparison than the one that served a tray, or an older copy of it.
pub data FileChanged {}

// `plan` is that of the comparison that served the tray.
pub fn record(path: Path, plan: Plan, tasted: Card, cup: Cup) -> Receipt {
  claim never uses files except [io.update]
  claim before io.update(to, _, _, _) { to == path }
  claim if succeeds { io.update returned _ }
  claim before with_answer(_, from, card, keyed) {
    from == plan and card == tasted and keyed == cup
  }

  claim if succeeds { last with_answer returned change and change.reply == result }

  update(path, contents => {
    claim if succeeds { with_answer(contents, plan, tasted, cup) returned result }

    with_answer(contents, plan, tasted, cup)
  })
}

// Returns what a file with these contents should hold once the answer has been offered.
fn with_answer(contents: [u8], plan: Plan, tasted: Card, cup: Cup) -> Change<Receipt> {
  claim if succeeds { decode(contents) returns _ }
  claim if decode(contents) returns was {
    is_waiting = was.card_for(tasted.holder) == tasted
    if was.could_have_served(plan, tasted) {
      succeeds and result.reply.was_counted == is_waiting and any now: Comparison {
        holds(result.contents, now)
          and if is_waiting { adds_answer(was, now, tasted, cup) } else { now == was }
      }
    } else {
      fails FileChanged
    }
  }

  // Another comparison's file is left alone, and the right one takes the answer that it's due.
  claim if decode(contents) returns was {
    if was.plan != plan { fails } else if was.card_for(tasted.holder) == tasted { succeeds }
  }

  // With no panel, an answer is turned down only if its tray really has one.
  claim if succeeds and not result.reply.was_counted and plan.panel is none {
    if tasted.holder is none and decode(contents) returns was { tasted.number <= was.answers.size }
  }

  claim if succeeds {
    if decode(result.contents) returns now {
      if now.next_card() returns waiting { result.reply.next == waiting }
    }
  }

  var comparison = decode(contents)
  if not comparison.could_have_served(plan, tasted) { fail FileChanged {} }
  was_counted = comparison.answer(tasted, cup)
  Change {
    contents: encode(comparison),
    reply: Receipt { was_counted, next: comparison.next_card() },
  }
}

// What a taster was offered, and the plan of the comparison that the file held.
pub data Handout { offer: Offer, plan: Plan }

pub fn hand_out(path: Path, taster: TasterName) -> Handout {
  claim never uses files except [io.update]
  claim before io.update(to, _, _, _) { to == path }
  claim if succeeds { io.update returned _ }
  claim before with_tray_held(_, name) { name == taster }
  claim if succeeds {
    last with_tray_held returned change and change.reply == result
  }

  update(path, contents => {
    claim if succeeds { with_tray_held(contents, taster) returned result }

    with_tray_held(contents, taster)
  })
}

fn with_tray_held(contents: [u8], taster: TasterName) -> Change<Handout> {
  claim if succeeds { decode(contents) returns _ }
  claim if decode(contents) returns was {
    succeeds and result.reply.plan == was.plan and any now: Comparison {
      holds(result.contents, now) and makes_offer(was, now, taster, result.reply.offer)
    }
  }

  var comparison = decode(contents)
  offer = comparison.hand_out(taster)
  Change { contents: encode(comparison), reply: Handout { offer, plan: comparison.plan } }
}

// Returns the number of the tray that was freed.
pub fn release(path: Path, name: Str) -> Int {
  claim never uses files except [io.update]
  claim before io.update(to, _, _, _) { to == path }
  claim if succeeds { io.update returned _ }
  claim before with_tray_freed(_, typed) { typed == name }
  claim if succeeds {
    last with_tray_freed returned change and change.reply == result
  }

  update(path, contents => {
    claim if succeeds { with_tray_freed(contents, name) returned result }

    with_tray_freed(contents, name)
  })
}

fn with_tray_freed(contents: [u8], name: Str) -> Change<Int> {
  claim if succeeds { decode(contents) returns _ }
  claim if decode(contents) returns was {
    succeeds == can_release(was, name)
      and if succeeds {
        any now: Comparison {
          holds(result.contents, now) and releases(was, now, name, result.reply)
        }
      }
  }

  var comparison = decode(contents)
  number = comparison.release(name)
  Change { contents: encode(comparison), reply: number }
}
