// The page. Each screen is a view with an address, in one of the files that's imported here.
import calls { CallError }
import ./account_screen
import ./checklist_screen
import ./faults_screen
import ./inspection_screen
import ./layout { Layout }
import ./people_screen
import ./repeats_screen
import ./report_screen
import ./reset_screens
import ./sign_in { SignInForm }
import ./site_form
import ./site_screen
import ./sites_screen
import ./timeline_screen

// This takes a screen's place if there's no such address, or if a query that the screen awaits is
// refused.
view ErrorPage(error: CallError) at else in Layout {
  <main class="flow doorstep">
    // If a session has just ended, the layout is already offering a sign-in.
    if error.kind is :signed_out and not Server.session_ended {
      <SignInForm/>
    } else {
      <div class="card stack">
        <h1>{error.message}</h1>
        <a href="/">"Back to your sites"</a>
      </div>
    }
  </main>
}
