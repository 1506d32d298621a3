// What a visitor sees in place of any screen that needs an account.
import icons { Icon }
import router
import ./sign_in { SignInForm }

pub view Welcome() {
  <main class="welcome">
    <section class="pitch dark">
      <p class="row"><Icon name={icons.moon_star}/><strong>"Nights at Home"</strong></p>
      <h1>"Pay for the nights that you were home."</h1>
      <ul>
        <li><Icon name={icons.house}/>"Everyone who lives there shares a bill's fixed charge."</li>
        <li><Icon name={icons.luggage}/>"The rest is divided by nights slept in the house."</li>
        <li><Icon name={icons.users}/>"A guest's nights count against their host."</li>
        <li><Icon name={icons.calendar_days}/>"A calendar explains your share, to the cent."</li>
      </ul>
    </section>
    <div class="door">
      if router.segments() == ["join"] {
        <p class="alert primary sign-in">"To see your invitation, sign in or create an account."</p>
      }
      <SignInForm/>
    </div>
  </main>
}
