import icons { Icon }
import site
import widgets/dialog { ConfirmDialog }
import widgets/shortcuts { Command, Listener }
import widgets/tabs { Panel, Tabs }
import widgets/toasts { ToastList }
import widgets/tooltips { Tooltips }
import ./chart_page { ChartPage }
import ./desk
import ./filming_page { FilmingPage }
import ./item_drawer { ItemDrawer }
import ./screenplay_menu { ScreenplayDialogs, ScreenplayMenu, ask_for_screenplay }
import ./script_page { ScriptPage }
import ./sheets_page { SheetsPage }
import ./story_order { FlashbackNotice, StoryOrderDialog }

const config = site.Config { base: "./" }

table Screen | label: Str {
  script     | "Script"
  continuity | "Continuity"
  filming    | "Filming"
  sheets     | "Sheets"
}

type Shortcut = undo | redo

const commands = [
  Command { id: Shortcut.undo, label: "Undo", keys: "mod+z" },
  Command { id: Shortcut.redo, label: "Redo", keys: "mod+shift+z" },
]

var screen = Screen.script

fn go_to(chosen: Screen) {
  @screen = chosen
  Window.scroll_to("app")
}

view Page() {
  var listener = Listener()

  <div
    id="app"
    on.keydown={match @listener.press(event, commands) else return {
      :undo => desk.undo()
      :redo => desk.redo()
    }}
  >
    <TopBar/>
    <main>
      <FlashbackNotice/>
      <Panel id="screens" class="screen">
        match @screen {
          :script => {
            <Welcome/>
            <ScriptPage/>
          }
          :continuity => <ChartPage/>
          :filming => <FilmingPage/>
          :sheets => <SheetsPage key={desk.scenes.size}/>
        }
      </Panel>
    </main>
    <ScreenplayDialogs on.start={go_to(:script)}/>
    <ItemDrawer/>
    <StoryOrderDialog/>
    <ConfirmDialog/>
    <ToastList/>
    <Tooltips/>
  </div>
}

view TopBar() {
  <header class="top-bar dark">
    <hgroup>
      <Icon name={icons.clapperboard}/>
      <p>"Breakdown Marker"</p>
      <h1>{desk.title}</h1>
    </hgroup>
    <ScreenTabs/>
    <div class="tools">
      <button
        class="ghost icon"
        aria-label="Undo"
        data-tip="Undo"
        disabled={not desk.can_undo}
        on.click={desk.undo()}
      >
        <Icon name={icons.undo_2}/>
      </button>
      <button
        class="ghost icon"
        aria-label="Redo"
        data-tip="Redo"
        disabled={not desk.can_redo}
        on.click={desk.redo()}
      >
        <Icon name={icons.redo_2}/>
      </button>
      <ScreenplayMenu/>
    </div>
  </header>
}

view ScreenTabs() {
  live spares = desk.report.spare_count()

  <Tabs
    id="screens"
    class="screens"
    aria-label="Screens"
    items={Screen.all}
    selected={@screen}
    on.select={go_to(value)}
  >
    view label(tab) {
      {tab.label}
      if tab == :filming and @spares > 0 {
        <span class="spare-tag">{@spares.with_noun("spare", "spares")}</span>
      }
    }
  </Tabs>
}

view Welcome() {
  if desk.is_unreadable {
    <p class="alert danger" role="alert">"The breakdown that was saved here can't be read."</p>
  }
  if desk.is_sample {
    <div class="notice">
      <p>
        <strong>"Find the spares before you ruin the original. "</strong>
        "This sample is marked up already, so try anything on it."
      </p>
      <button class="primary" on.click={ask_for_screenplay()}>
        <Icon name={icons.clipboard_paste}/>
        "Paste your screenplay"
      </button>
    </div>
  }
}
