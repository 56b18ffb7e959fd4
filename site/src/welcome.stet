// What a visitor sees: what the firm does, and the form to sign in.
import icons { Icon }
import ./sign_in { SignInForm }

pub view Welcome() {
  <main class="welcome">
    <div class="pitch dark">
      <p class="name"><Icon name={icons.cloud_sun}/>"Good Weather Days"</p>
      <h1>"Did the ship make the speed you were promised?"</h1>
      <ol>
        <li><Icon name={icons.notebook_pen}/>"You log each day's distance and hours."</li>
        <li><Icon name={icons.wind}/>"Our analysts add the wind and the waves."</li>
        <li><Icon name={icons.stamp}/>"You get a report, judged on the calm days alone."</li>
      </ol>
      <svg class="sea" viewBox="0 0 600 90" preserveAspectRatio="none" aria-hidden="true">
        <path d="M0 40Q25 -10 50 40T110 40Q145 5 180 40T260 40Q310 22 360 40T480 40H600V90H0Z"/>
        <path d="M0 60Q20 90 45 60T105 60Q140 85 180 60T280 60Q340 72 400 60T600 60V90H0Z"/>
      </svg>
    </div>
    <div class="entrance"><SignInForm/></div>
  </main>
}
