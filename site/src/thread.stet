// An attempt's comments, and the form that adds one.
import avatar { Avatar }
import drafts
import editing { Draft }
import widgets/dialog
import widgets/relative_time { RelativeTime }
import ../../src/comments { Comment, CommentText, ShownResult }

pub view Thread(attempt_id: Text, shown_result: ShownResult, comments: [Comment]) {
  <div class="part">
    <h2>"Comments"</h2>
    if comments.is_empty() {
      <p class="muted">"None yet. Only this attempt's cook and the teachers can read them."</p>
    }
    for comment in comments { <CommentRow comment={comment}/> }
    <CommentForm attempt_id={attempt_id} shown_result={shown_result}/>
  </div>
}

view CommentForm(attempt_id: Text, shown_result: ShownResult) {
  var draft = Draft<CommentText>.blank()

  <form
    class="wide-form"
    edits={edit @draft}
    key={attempt_id}
    on.submit={
      await Server.comments.add(attempt_id, shown_result, form)
      form.reset()
    }
  >
    <div>
      <textarea
        value={edit @draft}
        rows="2"
        aria-label="Your comment"
        placeholder="Write a comment"
        required
      ></textarea>
      <drafts.Autosave name="comment"/>
    </div>
    <button>"Send"</button>
  </form>
}

view CommentRow(comment: Comment) {
  fn delete() {
    if await dialog.confirm("Delete your comment?", accept: "Delete it", is_destructive: true) {
      await Server.comments.delete(comment.id)
    }
  }

  <div class="comment">
    <Avatar name={comment.author} aria-hidden="true"/>
    <div class="bubble" class.teacher={comment.is_from_teacher}>
      <div class="row">
        <strong><bdi>{comment.author}</bdi></strong>
        if comment.is_from_teacher { <small class="primary">"Teacher"</small> }
        <small class="muted"><RelativeTime at={comment.written_at} is_past={true}/></small>
        if comment.may_delete {
          <button
            class="link end"
            aria-label="Delete the comment “{comment.text.first_bytes(40)}”"
            on.click={await delete()}
          >
            "Delete"
          </button>
        }
      </div>
      <p>{comment.text}</p>
    </div>
  </div>
}
