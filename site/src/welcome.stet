// What a visitor sees, at any address.
import ./scallop { Scallop }
import ./sign_in { SignInForm }

pub view Welcome() {
  <main class="welcome">
    <div class="stack">
      <Scallop/>
      <h1>"Pilgrim Desk"</h1>
      <p>
        "Turn the stamps in your credential into a certificate of the distance that you walked."
      </p>
      <ol>
        <li><strong>"Type in your stamps."</strong>" We rebuild your route and add it up."</li>
        <li>
          <strong>"Send them to the desk."</strong>" Hostel keepers vouch for any doubtful days."
        </li>
        <li>
          <strong>"Get your certificate."</strong>
          " A volunteer grants it, or tells you what's missing."
        </li>
      </ol>
    </div>
    <SignInForm/>
  </main>
}
