// The first address sends each person on to their own work.
import icons { Icon }
import router
import ../../src/account
import ./layout { Shell }

view HomeScreen() at "/" in Shell {
  live me = await Server.account.me()

  task go_to_work {
    restart on @me.role

    match @me.role {
      :newcomer => {}
      :agent => router.replace("/visits")
      :agronomist => router.replace("/inbox")
      :coordinator => router.replace("/waits")
    }
  }

  if @me.role is :newcomer {
    <div class="empty">
      <Icon name={icons.sprout}/>
      <h1>"Welcome, {@me.name}"</h1>
      <p>"Ask your coordinator to give you a role. This page will move on as soon as they have."</p>
    </div>
  }
}
