import widgets/shortcuts
import widgets/tabs
import widgets/toasts
import widgets/tooltips
import ./rules/jobs { Job }
import ./rules/record
import ./state/commands
import ./state/desk
import ./state/game
import ./state/save { Mender }
import ./views/bench { Bench }
import ./views/controls { Controls }
import ./views/help { Help }
import ./views/notice { Notice }
import ./views/office { Office }
import ./views/printout { Printout }
import ./views/stars { Stars }
import ./views/ticket { Ticket }
import ./views/toolbar { Toolbar }

// Only the save records a win, and it's only asked to by the task that awards stars.
claim never uses record.Record.note_win except [save.note_win]
claim never uses save.note_win except [game.award_stars]

view Page() {
  var listener = shortcuts.Listener()

  fn press_key(event: KeyEvent) {
    move = @listener.press(event, commands.all) else return
    if not event.repeat or move is :undo | :redo { commands.run(move) }
  }

  <main class="dark" on.keydown={press_key(event)}>
    <header class="masthead">
      <h1>"Stripe the Deck"</h1>
      <tabs.Tabs
        id="jobs"
        aria-label="Jobs"
        items={Job.all}
        selected={desk.job}
        on.select={game.open(value)}
      >
        view label(job) {
          <span>"Job {job.number()}"</span>
          <Stars count={save.record.stars(job)}/>
        }
      </tabs.Tabs>
      <Help/>
    </header>
    <Notice/>
    <Mender/>
    <tabs.Panel id="jobs" class="room">
      <div class="worktop">
        <Toolbar/>
        <Bench/>
        <Printout/>
        <Controls/>
      </div>
      <div class="paperwork"><Ticket/><Office/></div>
    </tabs.Panel>
    <toasts.ToastList/>
    <tooltips.Tooltips/>
  </main>
}
