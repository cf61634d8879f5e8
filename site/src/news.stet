// The lists of what's new, on the first screen.
import widgets/relative_time { RelativeTime }
import ../../src/home { NewComment, NewResult }

pub view LatestResults(results: [NewResult]) {
  <h2>"Waiting for your comment"</h2>
  if results.is_empty() {
    <p class="muted">"Nothing is waiting. Attempts come here as they're rated."</p>
  }
  <ul class="news results">
    for it in results key it.attempt.id {
      <li>
        <a href="/attempts/{it.attempt.id}">
          <strong>
            <bdi>{it.attempt.student_name}</bdi>
            " rated attempt {it.attempt.number}: {it.rating}/10"
          </strong>
          if not it.notes.is_blank() { <p>{it.notes}</p> }
          <small class="muted"><bdi>{it.attempt.dish_title}</bdi></small>
        </a>
      </li>
    }
  </ul>
}

pub view LatestComments(comments: [NewComment], is_teacher: Bool) {
  <h2>
    if is_teacher { "Written to you" } else { "From your teacher" }
  </h2>
  if comments.is_empty() { <p class="muted">"There are no comments yet."</p> }
  <ul class="news comments">
    for it in comments key it.comment.id {
      <li>
        <a href="/attempts/{it.attempt.id}">
          <strong><bdi>{it.comment.author}</bdi> ", on attempt {it.attempt.number}"</strong>
          <p>{it.comment.text}</p>
          <small class="muted">
            <bdi>{it.attempt.dish_title}</bdi> " · "
            <RelativeTime at={it.comment.written_at} is_past={true}/>
          </small>
        </a>
      </li>
    }
  </ul>
}
