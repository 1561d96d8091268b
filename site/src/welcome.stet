// What's under the search box before anything has been looked up.
import icons { Icon }

pub view Welcome() {
  <ol class="how">
    <li>
      <Icon name={icons.ear}/>
      <h2>"Type what they said"</h2>
      <p>"Nicknames, old names and short forms such as “Brgy. Sto. Niño” all work."</p>
    </li>
    <li>
      <Icon name={icons.message_circle_question_mark}/>
      <h2>"Ask what's suggested"</h2>
      <p>"It's the question that leaves the fewest places, even with the least helpful answer."</p>
    </li>
    <li>
      <Icon name={icons.store}/>
      <h2>"Get the office"</h2>
      <p>"It's shown once exactly one place remains, and never on a guess."</p>
    </li>
  </ol>
}
