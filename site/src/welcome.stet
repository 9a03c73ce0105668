// What a visitor sees: what this is for, beside the form to sign in.
import ./diagram { Skyline }
import ./sign_in { SignInForm }
import ./templates { Template }

pub view Welcome() {
  task live { await Server.follow_changes() }

  <main>
    <div class="stack">
      <div class="picture"><Skyline points={Template.town_street.points()}/></div>
      <h1>"Where Is the Break"</h1>
      <p>
        "Somewhere between the exchange and the house, the line is broken. Every test costs the minutes that it would take in the field. Where will you listen first?"
      </p>
    </div>
    <SignInForm/>
  </main>
}
