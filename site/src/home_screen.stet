// Sends each person to where their work is.
import router
import ../../src/account
import ../../src/editions
import ./layout { Shell }

view Home() at "/" in Shell {
  live me = await Server.account.me()
  live published = await Server.editions.current()

  task go_on {
    match @me.role {
      :student => router.replace("/my-case")
      :bursar if @published is none => router.replace("/routes")
      :clerk | :bursar => router.replace("/cases")
    }
  }

  <p class="sr-only">"Opening…"</p>
}
