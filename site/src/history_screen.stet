// All of one trainee's attempts. With no `trainee`, they're the user's own.
import ../../src/account
import ../../src/attempts
import ./attempt_table { AttemptTable }
import ./layout { BackLink, Shell }

view HistoryScreen(trainee: Text? = none) at "/attempts" in Shell {
  live history = await Server.attempts.history(trainee)
  live email = await Server.account.email_of(trainee)
  live heading = if trainee is none { "Your attempts" } else { "{@history.name}'s attempts" }

  <title>{@heading}</title>
  <main class="flow">
    <header>
      <hgroup>
        if trainee is not none { <BackLink href="/class">"Class"</BackLink> }
        <h1>{@heading}</h1>
        if @email is some(email) { <p class="email">{email}</p> }
      </hgroup>
    </header>
    if @history.attempts.is_empty() {
      <p class="empty">"There are none yet. Each plan that's submitted will be listed here."</p>
    } else {
      <AttemptTable attempts={@history.attempts} by={:exercise}/>
    }
  </main>
}
