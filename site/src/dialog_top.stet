import icons { Icon }

pub view DialogTop(title: Str, on.close) {
  <header class="dialog-top">
    <h2>{title}</h2>
    <button class="ghost icon" aria-label="Close" on.click={on.close()}>
      <Icon name={icons.x}/>
    </button>
  </header>
}
