// The page. Each screen is a view with an address. To add one, write it in a file of its own and
// import that file here.
import calls { CallError }
import router
import site
import ../../src/account
import ./layout { Layout, Lobby, Shell }
import ./account_screen
import ./bench_screen
import ./bin_screen
import ./order_screen
import ./orders_screen
import ./parts_room_screen
import ./people_screen
import ./reset_screens
import ./rework_screen
import ./sign_in { SignInForm }
import ./stack_views { ExplodedStack }
import ./stock_screen

// The page has Stet's default settings.
const config = site.Config {}

// Each person starts where they work.
view Home() at "/" in Shell {
  live is_keeper = await Server.account.is_keeper()

  task leave {
    router.replace(if @is_keeper { "/parts-room" } else { "/bench" })
  }
}

// This takes a screen's place if there's no such address, or if a query that the screen awaits is
// refused.
view ErrorPage(error: CallError) at else in Layout {
  // If a session has just ended, the layout is already offering a sign-in.
  if error.kind is :signed_out and not Server.session_ended {
    <Lobby>
      <ExplodedStack rings={[250, 100, 25]}/>
      <SignInForm/>
    </Lobby>
  } else {
    <div class="error-page">
      <h1>{error.message}</h1>
      <a href="/">"Back to Shim Stacks"</a>
    </div>
  }
}
