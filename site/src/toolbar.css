header { display: flex; flex-wrap: wrap; align-items: center; gap: 4px 10px; padding: 6px 12px; border-bottom: 1px solid #22304d; background: #080f1e; color: #e9eefa }
.logo { display: grid; place-items: center; width: 26px; height: 26px; border-radius: 6px; background: var(--signal); color: #080f1e; font-size: 16px }
h1 { margin: 0; font-size: 1rem }
header p { margin: 0; color: #a5b3cf; font-size: 0.8125rem }
.row { --gap: 2px }
/* On a small window, the edit that brings this warning is made far down the page. */
.unsaved { position: sticky; top: 0; z-index: var(--layer-unsaved-warning) }

@media (width < 1100px) {
  header p { display: none }
}
