import widgets/toasts
import ./views/board { BoardPanel }
import ./views/paste { PasteStage }
import ./work

view Page() {
  <div class="app">
    <header class="top">
      <h1><img src="/icon.svg" alt="" width="28" height="28"/>"Kitlist"</h1>
      <p class="tagline muted">"From an untidy parts list to placement lists and one order"</p>
      <input
        class="job-name"
        aria-label="Name of the board"
        placeholder="Name this board"
        value={work.job.name}
        on.change={work.set_name(value)}
      />
    </header>
    <main class="bench">
      <div class="stage"><PasteStage/></div>
      <BoardPanel/>
    </main>
    <toasts.ToastList/>
  </div>
}
