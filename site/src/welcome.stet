// What a visitor sees.
import icons { Icon }
import ./layout { app_name }
import ./sign_in { SignInForm }

pub view Welcome() {
  <main class="welcome">
    <div>
      <p class="welcome-name"><Icon name={icons.signpost}/>{app_name}</p>
      <h1>"Could your fees be waived?"</h1>
      <p>"Find out in a few questions. You don't need to have all the answers."</p>
      <ul>
        <li class="is-unsure">
          <Icon name={icons.circle_question_mark}/>
          <span><b>"“Not sure” is an answer."</b>" It never counts as no."</span>
        </li>
        <li class="is-waiting">
          <Icon name={icons.route}/>
          <span>
            <b>"You're only asked what matters."</b>
            " If a fact can't change your result, you needn't find it."
          </span>
        </li>
        <li class="is-met">
          <Icon name={icons.lock}/>
          <span><b>"Your case is private."</b>" Only you and the bursar's office can see it."</span>
        </li>
      </ul>
    </div>
    <SignInForm/>
  </main>
}
