// The first screen, where a clerk finds the place that a sender means.
import calls
import icons { Icon }
import widgets/combobox
import ../../share/asking { Answer, Detail }
import ../../src/lookup { Lookup, Said }
import ../../src/suggestions
import ./answer_card { AnswerCard }
import ./dead_ends { NoMatch, NoneLeft, NoQuestionLeft }
import ./layout { Shell }
import ./place_list { PlaceList }
import ./question_card { QuestionCard }
import ./welcome { Welcome }

// The lookup is in the address, so it's still there after a look at one of the places.
view LookupScreen(edit said: Said = "", edit answers: List<Text> = []) at "/" in Shell {
  live lookup = await Server.lookup.find(@said, @answers.filter_map(text => Answer.read(text)))
  live given = @answers.filter_map(text => Answer.read(text))

  // The last result stays until the next one comes, and its office may be for another sender.
  live is_current = @lookup.said == @said and @lookup.steps.map(step => step.answer) == @given

  fn search(name: Str) {
    @said = Said.of(Text(name.trim())) else return
    @answers = []
  }

  fn take_back(detail: Detail) { @answers.retain(text => Answer.read(text)?.detail != detail) }

  fn record(answer: Answer) {
    take_back(answer.detail)
    @answers.push(answer.written())
  }

  <title>
    if @said.is_empty() { "Find a place" } else { "Which {@said}?" }
  </title>
  <div class="search" class.at-rest={@said.is_empty()}>
    <h1 class.sr-only={not @said.is_empty()}>"Where is the money going?"</h1>
    <SearchBox key={@said} said={@said} on.search={search(value)}/>
  </div>
  if @said.is_empty() {
    <Welcome/>
  } else if @lookup.said != @said {
    <p class="muted" role="status">"Looking…"</p>
  } else if @lookup.matched == 0 {
    <PassedOver lookup={@lookup}/>
    <NoMatch lookup={@lookup} on.search={search(value)}/>
  } else {
    <Trail lookup={@lookup} on.take_back={take_back(value)} on.clear={search("")}/>
    <PassedOver lookup={@lookup}/>
    <div class="lookup" aria-busy={not @is_current}>
      if @lookup.found is some(found) {
        if @is_current {
          <AnswerCard found={found} lookup={@lookup}/>
        }
      } else if @lookup.places.is_empty() {
        <NoneLeft lookup={@lookup} on.take_back={take_back(value)}/>
      } else {
        if @lookup.questions.is_empty() {
          <NoQuestionLeft lookup={@lookup} on.take_back={take_back(value)}/>
        } else {
          <QuestionCard key={@lookup.steps.size} lookup={@lookup} on.answer={record(value)}/>
        }
        <section class="remaining">
          <h2>"{@lookup.places.size.with_commas()} places it could be"</h2>
          <PlaceList places={@lookup.places}/>
        </section>
      }
    </div>
  }
}

view SearchBox(said: Str, on.search: Text) {
  var typed = Text(said)
  live latest = Server.suggestions.list(Said.of(@typed) else "")
  live offered = calls.keep_previous(@latest)

  <form class="search-box" role="search" on.submit={on.search(@typed)}>
    <Icon name={icons.search}/>
    <combobox.Combobox
      aria-label="What the sender said"
      placeholder="Type what the sender said"
      maxlength="200"
      data-never-store=""
      autofocus={said.is_empty()}
      text={@typed}
      options={@offered.value else []}
      no_options=""
      on.input={@typed = value}
      on.pick={
        @typed = value.name
        on.search(value.name)
      }
    >
      view row(suggestion) {
        <span>{suggestion.name}</span>
        <small class="end muted">{suggestion.places.with_noun("place", "places")}</small>
      }
    </combobox.Combobox>
    <button class="primary">"Search"</button>
  </form>
}

view PassedOver(lookup: Lookup) {
  if lookup.passed_over is some(lead_in) {
    <p class="muted passed-over">"Passed over “{lead_in}”, and looked up what follows."</p>
  }
}

// What's been asked, and how many places were left after each answer.
view Trail(lookup: Lookup, on.take_back: Detail, on.clear) {
  <div class="row">
    <ol class="trail" aria-label="What the sender has said">
      <li><span>"“{lookup.said}”"</span> <b>{lookup.matched.with_commas()}</b></li>
      for i, step in lookup.steps key i {
        detail = step.answer.detail
        <li class.unknown={step.answer.value is none}>
          <span>"{detail.label}: {step.answer.value else "doesn't know"}"</span>
          <b>{step.left.with_commas()}</b>
          <button
            class="ghost icon small"
            aria-label="Take back {detail.label}"
            on.click={on.take_back(detail)}
          >
            <Icon name={icons.x}/>
          </button>
        </li>
      }
    </ol>
    <button class="end" on.click={on.clear()}><Icon name={icons.rotate_ccw}/>"Next sender"</button>
  </div>
}
