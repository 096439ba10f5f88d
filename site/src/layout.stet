// The frame around every screen.
import icons { Icon }
import router
import widgets/toasts
import widgets/tooltips
import ./drawing/metal { Paints }

pub view Layout(children: view()) {
  live screen = router.segments().first() else ""

  <div class="shell">
    <header>
      <a class="brand" href="/"><Icon name={icons.cog}/>"Lathe Job Approval"</a>
      <nav>
        <a href="/" aria-current={if @screen == "" { "page" }}>
          <Icon name={icons.pencil_ruler}/>"Plan a job"
        </a>
      </nav>
    </header>
    children()
  </div>
  <Paints/>
  <toasts.ToastList/>
  <tooltips.Tooltips/>
}
