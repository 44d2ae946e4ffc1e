// The message under a field that has been refused.
pub view Problem(text: Text?) {
  if text is some(problem) {
    <small class="danger problem" role="alert">{problem}</small>
  }
}
