// What a visitor sees first: the applicants' pages, and the staff's sign-in.
import icons { Icon }
import ../sign_in { SignInForm }
import ../wording { say }

pub view Welcome() {
  <main class="flow">
    <div class="welcome">
      <div class="stack">
        <Hills/>
        <h1>{say(:motto)}</h1>
        <p class="lead muted">{say(:introduction)}</p>
        <div class="row">
          <a class="button primary" href="/track">
            <Icon name={icons.file_search}/>{say(:check_file)}
          </a>
          <a class="button" href="/guide"><Icon name={icons.backpack}/>{say(:what_to_bring)}</a>
        </div>
      </div>
      <SignInForm/>
    </div>
  </main>
}

// The road from a village, over the hills, to the office.
view Hills() {
  <svg class="hills" viewBox="0 0 400 120" aria-hidden="true">
    <path class="far" d="M0 120 60 50 90 75 150 8 200 62 235 30 300 88 335 62 400 120Z"/>
    <path class="near" d="M0 120Q60 72 120 94T250 84 400 120Z"/>
    <path class="road" d="M34 112Q80 90 125 104T245 97 340 110"/>
    <circle class="landmark" cx="34" cy="112" r="4"/>
    <path class="landmark" d="M340 112V72L362 86H350L364 100H342V112Z"/>
  </svg>
}
