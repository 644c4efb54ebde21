// What a visitor sees, at any address.
import ./report_form { HowToMeasure }
import ./sign_in { SignInForm }

pub view Welcome() {
  <main class="welcome">
    <div class="pitch dark">
      <h1>"What the Bend Took"</h1>
      <p>
        "A bent sheet's legs add up to more than its flat length. Pool the shop's test strips, and know what to cut for the next part."
      </p>
      <HowToMeasure/>
    </div>
    <div class="door">
      <SignInForm/>
      <p class="muted">"New here? Ask your foreman for an invitation."</p>
    </div>
  </main>
}
