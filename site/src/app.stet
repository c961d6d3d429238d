import widgets/tooltips
import ./commands
import ./pointer
import ./views/board_view { Board }
import ./views/camps { Camps }
import ./views/heading { Heading }
import ./views/help { Help }
import ./views/layers { Layers }
import ./views/report { Report }
import ./views/side_view { SideView }
import ./views/sledge { Sledge }
import ./views/tent_view { Tent }
import ./views/tools { CoverTools }

view Page() {
  <main
    style.min-height="{pointer.least_page_height}px"
    on.keydown={commands.press(event)}
    on.wheel={pointer.wheel(event)}
  >
    <header class="masthead">
      <h1>"Cover the Herders’ Tent"</h1>
      <Camps/>
      <Help/>
    </header>
    <section class="work" aria-labelledby="camp">
      <Heading/>
      <Board/>
      <CoverTools/>
      <SideView/>
      <Sledge/>
    </section>
    <Layers/>
    <section class="camp panel" aria-label="The weather">
      <Tent/>
      <Report/>
    </section>
    <tooltips.Tooltips/>
  </main>
}
