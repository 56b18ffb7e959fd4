// The dates that the client changed after they could see the weather. Each is a sentence, and not a
// table's row, so that they fit in a dialog and read the same in a spreadsheet.
import ../../share/figures { Revision }
import ./wording

pub view RevisionList(revisions: List<Revision>) {
  if revisions.is_empty() { return }

  <div class="alert warning revisions">
    <div>
      <p>{wording.revised}</p>
      <ul>
        for revision in revisions { <li>{wording.revision(revision)}</li> }
      </ul>
    </div>
  </div>
}
