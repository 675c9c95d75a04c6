// Saves the board. This stays in view, since a large cast's rooms fill more than a screen.
import calls
import router
import ../../src/rooming { Sheet }
import ./rooming_draft { RoomingDraft }

// `children` has the warnings to show above the buttons.
pub view SaveBar(
  id: Text,
  edit draft: RoomingDraft,
  sheet: Sheet,
  is_closing: Bool,
  is_suggesting: Bool,
  children: view(),
) {
  live is_saving = Server.rooming.save.pending_for(id) is not none

  fn save() {
    sent = @draft.as_rooms(sheet)

    // allow(unchecked-edit): `began` is the list that this draft was made from, not the latest one.
    await Server.rooming.save(id, calls.Seen.of(@draft.began), @draft.entries, @draft.part_stays)
    @draft.began = sent
    router.push("/cities/{id}")
  }

  <footer class="save-bar">
    <div class="warnings">
      if sheet.saved != @draft.began and not is_closing {
        <Clash draft={edit @draft} sheet={sheet}/>
      }
      children()
    </div>
    <div class="row">
      if @is_saving {
        <small role="status">"Saving…"</small>
      } else if not is_closing {
        <small class="muted wide-only">"Nothing counts until you save."</small>
      }
      <button class="ghost end" on.click={router.push("/cities/{id}")}>"Cancel"</button>

      // A suggestion that arrived behind a save would be shown, and then lost.
      <button class="primary" disabled={is_suggesting} on.click={await save()}>"Save rooms"</button>
    </div>
  </footer>
}

view Clash(edit draft: RoomingDraft, sheet: Sheet) {
  <div class="alert warning row">
    "Another manager has saved different rooms since you began."
    <button class="small" on.click={@draft.use_theirs(sheet)}>"Use theirs"</button>
    <button class="small" on.click={@draft.keep_mine(sheet)}>"Keep mine"</button>
  </div>
}
