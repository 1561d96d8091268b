// The question to ask next, its answers, and the other questions that the clerk could ask instead.
import icons { Icon }
import text_search
import ../../share/asking { Answer, Detail }
import ../../share/near_spellings
import ../../share/provinces { Islands, Province }
import ../../share/spelling
import ../../src/lookup { Lookup }
import ../../src/narrowing { Choice, Question }

const max_choices_shown = 24

pub view QuestionCard(lookup: Lookup, on.answer: Answer) {
  var chosen: Detail? = none
  live count = lookup.places.size

  best = lookup.questions.first() else return
  question = lookup.questions.first_where(it => it.detail == @chosen) else best

  <div class="stack">
    <section class="card stack question">
      <hgroup aria-live="polite">
        <p class="eyebrow">
          if question.detail == best.detail { "Best question to ask" } else { "Ask the sender" }
        </p>
        <h2>{question.detail.question}</h2>
        <p lang="fil">"“{question.detail.in_filipino}”"</p>
      </hgroup>
      if not lookup.mentioned.is_empty() {
        <div class="row mentioned">
          "They may have said already:"
          for answer in lookup.mentioned key answer.written() {
            <button class="small" on.click={on.answer(answer)}>
              "{answer.detail.label}: {answer.value else ""}"
            </button>
          }
        </div>
      }
      <Choices
        key={question.detail}
        question={question}
        on.pick={on.answer(Answer { detail: question.detail, value })}
      />
      <footer class="row">
        <button on.click={on.answer(Answer { detail: question.detail, value: none })}>
          <Icon name={icons.circle_help}/>
          "They don't know"
        </button>
        if question.blanks > 0 {
          <small class="muted blanks">
            "{question.blanks.with_noun("place has", "places have")} a blank here, so no answer rules {if question.blanks == 1 { "it" } else { "them" }} out."
          </small>
        }
      </footer>
    </section>
    <section class="ranking">
      <h3>"How many of the {@count.with_commas()} could be left, at worst"</h3>
      for other in lookup.questions {
        <button
          class="plain"
          aria-label="Ask by {other.detail.label}: {other.worst_case} left at worst"
          aria-pressed={other.detail == question.detail}
          on.click={@chosen = other.detail}
        >
          <span>{other.detail.label}</span>
          <span class="bar">
            <span style.width="{100 * other.worst_case / max(1, @count)}%"></span>
          </span>
          <b>{other.worst_case.with_commas()}</b>
        </button>
      }
    </section>
  </div>
}

view Choices(question: Question, on.pick: Text) {
  var typed = ""
  live offered = choices_for(question, @typed)

  // Enter doesn't guess, since Pila and Pilar are different towns.
  fn pick_what_was_typed() {
    key = spelling.key(@typed)
    if @offered.first_where(choice => spelling.key(choice.label) == key) is some(choice) {
      on.pick(choice.label)
    }
  }

  <input
    type="search"
    aria-label="Their answer"
    placeholder="Type their answer, or choose it below"
    maxlength="80"
    data-never-store=""
    autofocus
    value={edit @typed}
    on.keydown.enter={pick_what_was_typed()}
  />
  <div class="choices">
    for choice in @offered[..min(@offered.size, max_choices_shown)] key choice.label {
      <button aria-label="{choice.label}, leaves {choice.left}" on.click={on.pick(choice.label)}>
        <span>{choice.label}</span>
        <b>{choice.left.with_commas()}</b>
      </button>
    }
  </div>
  if @offered.size > max_choices_shown {
    <small class="muted">
      "Type to find the other {(@offered.size - max_choices_shown).with_commas()}."
    </small>
  }

  // There's no list of all the towns, so this may be a slip. Enter never picks it.
  if question.detail is :town and is_new_answer(question, @typed) {
    <button class="other-answer" on.click={on.pick(Text(@typed.trim()))}>
      "Another town: {@typed.trim()}"
    </button>
  } else if is_a_city_for_a_province(question, @typed) {
    <p class="alert warning" role="status">
      <Icon name={icons.triangle_alert}/>
      "“{@typed.trim()}” is a city, and not a province. Ask which province it's in, or give it as the town."
    </p>
  } else if @offered.is_empty() {
    <p class="muted">
      "No place has that on record. It could still be true of any of them, so go on as if they don't know."
    </p>
  }
}

// The answers that are on record. Once something's typed, a province or an island group that only a
// place with a blank could be in is offered too.
fn choices_for(question: Question, typed: Str) -> List<Choice> {
  recorded = question.choices.sorted_by(choice => text_search.fold(choice.label))
  if typed.is_blank() { return recorded }
  if is_a_city_for_a_province(question, typed) { return [] }

  others = all_answers(question.detail).filter(label => is_new_answer(question, label))
  all = recorded + others.map(label => Choice { label, left: question.blanks })
  all.filter(
    choice => resembles(choice.label, typed) or is_other_name(question.detail, choice.label, typed)
  )
}

fn is_a_city_for_a_province(question: Question, typed: Str) -> Bool {
  question.detail is :province and spelling.is_a_city(typed)
}

fn all_answers(detail: Detail) -> List<Text> {
  match detail {
    :province => Province.all.map(province => Text(province.label))
    :islands => Islands.all.map(islands => Text(islands.label))
    else => []
  }
}

fn resembles(label: Str, typed: Str) -> Bool {
  (key, typed_key) = (spelling.key(label), spelling.key(typed))
  text_search.contains(label, typed.trim())
    or near_spellings.key_starts(typed).any(start => key.contains(start))
    or near_spellings.is_close(key, typed_key)
}

fn is_other_name(detail: Detail, label: Str, typed: Str) -> Bool {
  detail is :province
    and Province.all.any(
      it => it.label == label and it.also is some(other) and resembles(other, typed)
    )
}

fn is_new_answer(question: Question, text: Str) -> Bool {
  key = spelling.key(text)
  not key.is_empty() and question.choices.all(choice => spelling.key(choice.label) != key)
}
