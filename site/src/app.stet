import calls { CallError }
import ./views/family_screen
import ./views/finder
import ./views/frame { DeadEnd, Frame }
import ./views/list_screen
import ./views/records_screen

view BadAddress(error: CallError) at else in Frame {
  <main class="screen"><DeadEnd why={error.message}/></main>
}
