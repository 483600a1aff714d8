// What a visitor sees above the sign-in form.
import ./layout { app_name }
import ./sign_in { SignInForm }

pub view Welcome() {
  <div class="welcome">
    <div class="row" aria-hidden="true">
      for i, color in [1, 2, 3, 2, 1] key i {
        <span class="ticket color-{color}" class.mine={color == 2}>"{i + 1}"</span>
      }
    </div>
    <h1>{app_name}</h1>
    <p class="muted">
      "One assistant, several managers, and one list. Rearrange the places that you hold, and trade to move higher."
    </p>
  </div>
  <SignInForm/>
}
