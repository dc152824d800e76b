import icons
import widgets/dialog
import widgets/shortcuts
import widgets/tabs
import widgets/toasts
import widgets/tooltips
import ./state/commands
import ./state/document
import ./state/navigation { Tab }
import ./state/tools
import ./views/controls { IconButton }
import ./views/crew_sheet { CrewSheet }
import ./views/dimension_table { DimensionTable }
import ./views/inspector { Inspector }
import ./views/plan_menu { NameField, PlanButtons }
import ./views/summary { Checks, Losses }
import ./views/tracing_photo { PhotoSettings }
import ./views/workspace { Workspace }

view Page() {
  var listener = shortcuts.Listener()
  live keys = commands.all.filter(it => navigation.tab != :crew_sheet or it.id is :undo | :redo)

  <div class="app" on.keydown={if @listener.press(event, @keys) is some(id) { commands.run(id) }}>
    <TopBar/>
    <main><tabs.Panel id="pages" class="page"><ChosenTab/></tabs.Panel></main>
    <dialog.ConfirmDialog/>
    <toasts.ToastList/>
    <tooltips.Tooltips/>
  </div>
}

view ChosenTab() {
  if navigation.tab == :crew_sheet {
    <CrewSheet/>
  } else {
    <Workspace>
      if navigation.tab == :dimensions { <DimensionTable/> } else { <Inspector/> }
      <Checks/>
      <Losses/>
      <PhotoSettings/>
    </Workspace>
  }
}

view TopBar() {
  <header class="top-bar">
    <span class="logo" aria-hidden="true">"P"</span>
    <h1>"Striping plan"</h1>
    <NameField class="lot-name"/>
    <tabs.Tabs
      id="pages"
      class="tabs"
      aria-label="Pages"
      items={Tab.all}
      selected={navigation.tab}
      on.select={navigation.show(value)}
    >
      view label(item) { {item.label} }
    </tabs.Tabs>
    <div class="actions">
      <IconButton
        label="Undo"
        icon={icons.undo_2}
        disabled={not document.can_undo and tools.traced.is_empty()}
        on.click={commands.run(:undo)}
      />
      <IconButton
        label="Redo"
        icon={icons.redo_2}
        disabled={not document.can_redo}
        on.click={commands.run(:redo)}
      />
      <PlanButtons/>
    </div>
  </header>
}
