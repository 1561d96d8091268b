// What a clerk is told when a lookup can't get down to one place.
import icons { Icon }
import ../../share/asking { Detail }
import ../../src/lookup { Lookup }
import ../../src/suggestions

pub view NoMatch(lookup: Lookup, on.search: Text) {
  live alike = Server.suggestions.respellings(lookup.said)

  <section class="card stack dead-end">
    <h2>"No place is called “{lookup.said}”"</h2>
    if lookup.waiting_namesakes > 0 {
      <p>"One with that name is waiting for the editor's approval."</p>
    }
    if @alike is some(names) and not names.is_empty() {
      <div class="row">
        "Did they mean"
        for alike_name in names {
          <button on.click={on.search(alike_name.name)}>{alike_name.name}</button>
        }
      </div>
    }
    <AddLink name={lookup.said}/>
  </section>
}

pub view NoneLeft(lookup: Lookup, on.take_back: Detail) {
  <section class="card stack dead-end">
    <h2>"No place fits all of those answers"</h2>
    <p>"One of them may have been misheard, or the place may not be in the directory yet."</p>
    <div class="row">
      if lookup.steps.first_where(step => step.left == 0) is some(step) {
        <button on.click={on.take_back(step.answer.detail)}>
          "Take back “{step.answer.value else ""}”"
        </button>
      }
      <AddLink name={lookup.said}/>
    </div>
  </section>
}

pub view NoQuestionLeft(lookup: Lookup, on.take_back: Detail) {
  <section class="card stack question">
    <h2>"There's nothing left to ask"</h2>
    <p>"No office can be given while {lookup.places.size} places remain."</p>
    for i, step in lookup.steps if step.answer.value is none key i {
      <button on.click={on.take_back(step.answer.detail)}>
        "Ask again: {step.answer.detail.question}"
      </button>
    }
    <p class="muted">
      "The sender could check with the person who'll collect the money. If you know a detail that tells these places apart, open one and propose it."
    </p>
  </section>
}

view AddLink(name: Str) {
  <a class="button" href="/places/new?name={name}">
    <Icon name={icons.plus}/>"Add it to the directory"
  </a>
}
