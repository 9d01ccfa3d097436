// Saves pages together with their answers, which are a key or a sheet of solutions.
import file_changes { SaveBatch }
import io

pub data SvgFile { name: Text, svg: Text }

// A run that fails or is cut short at any point leaves no page without its own answers.
//
// A batch writes its files under other names, and puts them in place when its block ends. The
// answers' batch is inside the pages', so that they're written last but put in place first.
//
// Give it only a few pages. A batch that reaches 64 MiB is put in place early, before the answers.
pub fn save_with_answers(pages: [SvgFile], answers: SvgFile, folder: io.Folder) {
  file_changes.save_many((edit page_batch) => {
    // 1. Everything is written before any old file is touched.
    for page in pages { page.stage(edit page_batch, folder) }
    file_changes.save_many((edit answers_batch) => {
      answers.stage(edit answers_batch, folder)

      // 2. The old pages go, unless the answers are unchanged, and so are still theirs.
      if not answers.is_saved_in(folder) {
        for page in pages { folder.remove(page.name) }
      }
    })  // 3. The answers are put in place.
  })  // 4. The pages are put in place.
}

fn SvgFile.stage(self, edit batch: SaveBatch, folder: io.Folder) {
  batch.stage(folder, @name, file_changes.SaveOptions { mode: 0o666 }, add => add(@svg))
}

// A file of the same size that can't be read may be this one or not, so then this fails.
fn SvgFile.is_saved_in(self, folder: io.Folder) -> Bool {
  found = folder.stat(@name) else return false
  found.kind is :file and found.size == @svg.size and folder.read(@name) == @svg.bytes
}
