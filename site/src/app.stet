// Hibernation Fridge Trial: compares the shelves of an empty fridge before a tortoise goes in.
import icons { Icon }
import widgets/dialog
import widgets/toasts
import widgets/tooltips
import ./advice { Advice }
import ./check_list { CheckList }
import ./comparison { Comparison }
import ./diary { Diary }
import ./fridge { Fridge }
import ./method { Method }
import ./notebook
import ./overlay { Overlay }
import ./paste_dialog { PasteDialog }
import ./paste_draft
import ./range_form { RangeForm }
import ./setup { Setup }
import ./temperature { Scale }
import ./timeline { Timeline }
import ./tortoise { Tortoise }

// Removing readings or a check can bring back a shelf that was ruled out, so it always takes a yes.
claim before notebook.remove_thermometer(_) { dialog.confirm returned true }
claim before notebook.remove_check(_) { dialog.confirm returned true }
claim before notebook.erase() { dialog.confirm returned true }

view Page() {
  <main class="flow">
    <header>
      <div class="masthead">
        <svg viewBox="0 0 64 36" aria-hidden="true"><Tortoise/></svg>
        <hgroup>
          <h1>"Hibernation Fridge Trial"</h1>
          <p>"Compare the shelves of an empty fridge before your tortoise goes in."</p>
        </hgroup>
      </div>
      <div class="row">
        <ScalePicker/>
        <button class="primary" on.click={paste_draft.open()}>
          <Icon name={icons.clipboard_paste}/>"Paste readings"
        </button>
      </div>
    </header>
    <Notices/>
    <section class="card overview" aria-label="Recommendation">
      <div class="stack"><Advice/><RangeForm/></div>
      <Fridge/>
    </section>
    <Timeline/>
    if not notebook.all_findings.is_empty() {
      <Overlay/><Comparison/>
    }
    <div class="notes"><Setup/><Diary/></div>
    // The key closes a form that was begun for the sample, once there's a trial of her own.
    <CheckList key={notebook.is_sample}/>
    <Method/>
    <footer class="muted">
      "Your readings stay in this browser. This page compares shelves, and doesn't replace your vet. "
      "Keep a thermometer beside your tortoise, since a loaded fridge can behave differently."
    </footer>
    if paste_draft.is_open { <PasteDialog/> }
    <dialog.ConfirmDialog/>
    <toasts.ToastList/>
    <tooltips.Tooltips/>
  </main>
}

view ScalePicker() {
  <div class="segmented" role="group" aria-label="Show temperatures in">
    for scale in Scale.all {
      <button aria-pressed={notebook.scale == scale} on.click={notebook.set_scale(scale)}>
        {scale.symbol}
      </button>
    }
  </div>
}

view Notices() {
  if notebook.has_save_failed {
    <p class="alert danger" role="alert">
      "This browser couldn't save your latest change, so it will be lost when you close the page."
    </p>
  }
  if notebook.is_unreadable {
    <p class="alert danger" role="alert">"The trial that was saved here can't be read."</p>
  }
  if notebook.is_sample {
    <p class="alert warning sample">
      "This is a made-up sample, range and all. Explore it, then paste your own readings to replace it."
    </p>
  } else if notebook.diary.all(note => note.deed is :left_out(_)) {
    <p class="alert warning reminder">
      <span>
        "Did you move a thermometer or turn the dial? "
        <button class="link" on.click={Window.scroll_to("diary")}>"Note when"</button>
        ", so that those readings are kept apart."
      </span>
    </p>
  }
}
