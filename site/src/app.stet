import site
import widgets/toasts
import widgets/tooltips
import ./state/hand
import ./views/board { Board }
import ./views/double_presses
import ./views/file_menus { FileMenus }
import ./views/keys
import ./views/name_box { NameBox }
import ./views/notices { Notices }
import ./views/panel { Panel }
import ./views/question { Question }
import ./views/toolbar { Toolbar }

const config = site.Config { base: "./", wasm: ["site/src/land/shape"] }

view Page() {
  <div class="desk light" on.mount={double_presses.listen()} on.keydown={keys.press_on_page(event)}>
    <header>
      <h1>"Ridges Make Rivers"</h1>
      <p>"You draw the mountains. The water finds its own way."</p>
      <FileMenus/>
      <Notices/>
    </header>
    <main>
      <Toolbar/>
      <Board/>
      <p class="hint">{hand.hint(hand.tool)}</p>
      <p class="key-hint">{keys.map_hint}</p>
    </main>
    <Panel/>
    <NameBox/>
    <Question/>
    <toasts.ToastList/>
    <tooltips.Tooltips/>
  </div>
}
