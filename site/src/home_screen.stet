// Sends each person to where their work is.
import router
import ../../src/account
import ./layout { Shell }

view Home() at "/" in Shell {
  live me = await Server.account.me()

  task go_on {
    if @me.role is :student { router.replace("/my-case") } else { router.replace("/routes") }
  }

  <p class="sr-only">"Opening…"</p>
}
