// The dialog in which a site or an engineer is added or changed.
import widgets/dialog
import ../rules/grid { Spot }
import ../selection { Subject }
import ../workspace
import ./engineer_form { EngineerForm }
import ./site_form { SiteForm }
import ./submission { Submission }

// `spot` is where something new was asked for, if that was on the map.
data Request { subject: Subject, spot: Spot? = none }

var request: Request? = none

pub fn change(subject: Subject) { @request = Request { subject } }

pub fn add_site(spot: Spot? = none) {
  @request = Request { subject: :site(workspace.new_id()), spot }
}

pub fn add_engineer(spot: Spot? = none) {
  @request = Request { subject: :engineer(workspace.new_id()), spot }
}

fn close() { @request = none }

// A click outside doesn't close it, since that would lose what had been typed.
pub view Editor() {
  open = @request else return

  <dialog.AlertDialog class="editor" aria-labelledby="editor-title" on.close={close()}>
    <EditorForm key={open.subject} open={open}/>
  </dialog.AlertDialog>
}

view EditorForm(open: Request) {
  var problem: Text? = none

  fn save(submission: Submission) {
    workspace.change(region => submission.put_into(edit region)) catch flaw {
      @problem = flaw.reason
      return
    }

    selection.pick(open.subject)
    close()
  }

  match open.subject {
    :site(id) => <SiteForm
      key={id}
      id={id}
      site={workspace.saved.site(id)}
      spot={open.spot}
      problem={@problem}
      on.save={save(value)}
      on.close={close()}
    />
    :engineer(id) => <EngineerForm
      key={id}
      id={id}
      engineer={workspace.saved.engineer(id)}
      spot={open.spot}
      problem={@problem}
      on.save={save(value)}
      on.close={close()}
    />
  }
}
