import icons { Icon }

pub view DialogHeader(title: Str, detail: Str? = none, on.close) {
  <header>
    if detail is some(words) {
      <hgroup><h2>{title}</h2><p>{words}</p></hgroup>
    } else {
      <h2>{title}</h2>
    }
    <button class="icon ghost" aria-label="Close" on.click={on.close()}>
      <Icon name={icons.x}/>
    </button>
  </header>
}
