import widgets/dialog
import widgets/tabs
import widgets/toasts
import ./rules/change_sheet
import ./rules/exports
import ./rules/order_sheet
import ./rules/placement
import ./sight
import ./views/change_dialog { ChangeDialog }
import ./views/compare_stage { CompareStage }
import ./views/job_bar { JobBar }
import ./views/labels_stage { LabelsStage }
import ./views/notes_stage { NotesStage }
import ./views/board { BoardPanel }
import ./views/order_stage { OrderStage }
import ./views/paste_stage { PasteStage }
import ./views/pipeline { Pipeline }
import ./views/placement_stage { PlacementStage }
import ./views/values_stage { ValuesStage }
import ./work

// No handler goes round the functions that mark a draft and hold back its machine file.
claim never uses placement.machine_csv except [exports.machine_file]
claim never uses placement.list_csv except [exports.placement_list]
claim never uses order_sheet.order_csv except [exports.order_list]
claim never uses change_sheet.changes_csv except [exports.change_list]

view Page() {
  <div class="app">
    <header class="top">
      <h1><img src="/icon.svg" alt="" width="28" height="28"/>"Kitlist"</h1>
      <p class="tagline muted">"From an untidy parts list to placement lists and one order"</p>
      <JobBar/>
    </header>
    <Pipeline/>
    <main class="bench">
      <tabs.Panel id="stages" class="stage">
        match sight.stage {
          :paste => <PasteStage/>
          :labels => <LabelsStage/>
          :values => <ValuesStage/>
          :notes => <NotesStage/>
          :compare => <CompareStage/>
          :placement => <PlacementStage/>
          :order => <OrderStage/>
        }
      </tabs.Panel>
      <BoardPanel/>
    </main>
    <ChangeDialog/>
    <toasts.ToastList/>
    <dialog.ConfirmDialog/>
  </div>
}
