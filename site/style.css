@import "stet/look";
@palette { color: #6b2a9e }

:root {
  --radius: 12px;
  --font-heading: ui-serif, Georgia, serif;
}

html, body { height: 100%; overflow: hidden; background: #f3e8d2; }
canvas:focus-visible { outline-offset: -3px; }
canvas { position: fixed; inset: 0; width: 100%; height: 100%; touch-action: none; cursor: crosshair; }
.alert { position: fixed; top: 45%; left: 50%; translate: -50%; }

/* Each fresh tray fades in. */
.veil { position: fixed; inset: 0; background: #f3e8d2; opacity: 0; pointer-events: none; animation: lift 0.7s; }
@keyframes lift { from { opacity: 1; } }

/* The canvas lies under these two bars, and layout.stet keeps the tray clear of them. */
main > header, main > footer {
  position: fixed;
  inset-inline: 28px;
  display: flex;
  align-items: center;
  justify-content: space-between;
  gap: 4px 16px;
  user-select: none;
  /* If a thumb that shifts here could start a scroll, the browser would cancel every other touch. */
  touch-action: pinch-zoom;
}
main > header { top: 0; height: 70px; }
main > footer { bottom: 0; height: 82px; }
h1 { margin: 0; font-size: clamp(1.25rem, 2.4vw, 1.9rem); font-style: italic; color: #47196f; white-space: nowrap; }

.tools, .extras { display: flex; gap: 6px; }
.tool, .extras > button, .copy-link { min-width: 44px; height: 44px; border-radius: 22px; background: #fffdf8; box-shadow: 0 1px 3px #5a3c2840; }
.tool { font-weight: 600; transition: translate 0.15s; }
.tool svg { width: 20px; height: 20px; color: var(--tool); }
.tool[aria-pressed="true"] { background: var(--tool); border-color: var(--tool); color: white; translate: 0 -3px; }
.tool[aria-pressed="true"] svg { color: white; }
.tool-juice, .tool-slice { --tool: #d6246e; }
.tool-suds, .tool-bar { --tool: #0d8552; }
.tool-buffer { --tool: #7a45c7; }
.tool-tester { --tool: #b35400; }

.making .tool { --tool: #7a45c7; }
.making .hide { background: #47196f; border-color: #47196f; color: white; --tool: white; }

.label { display: flex; align-items: center; gap: 24px; color: #47196f; }
.label label, .gauge { display: flex; align-items: center; gap: 8px; font-weight: 600; white-space: nowrap; }
.label input { width: clamp(130px, 17vw, 230px); height: 38px; border-radius: 19px; background: #fffdf8; font-size: 16px; font-weight: 400; user-select: text; }
.gauge span { width: clamp(70px, 11vw, 170px); height: 16px; border-radius: 8px; background: #fffdf8; box-shadow: 0 0 0 1.5px #9b7bb5; overflow: hidden; }
.gauge i { display: block; height: 100%; background: linear-gradient(#b48cf0, #7a45c7); }

.secrets { display: flex; align-items: center; gap: 12px; min-width: 0; margin-left: auto; color: #47196f; white-space: nowrap; }
.secrets p { flex: none; margin: 0; }
.secrets ul { display: flex; gap: 5px; margin: -5px; padding: 5px; list-style: none; overflow: auto hidden; scrollbar-width: thin; }
.secrets li { flex: none; min-width: 28px; border: 1.5px dashed #9b7bb5; border-radius: 14px; line-height: 25px; text-align: center; }
.secrets .found { padding-inline: 10px; border: 1.5px solid #47196f; background: #47196f; color: white; animation: pop 0.9s; }
/* A name grows from its far end, which is the part that has to be scrolled to. */
.hunting .found { transform-origin: right; }
@keyframes pop {
  from { scale: 0.3; }
  30% { scale: 1.35; background: #d6246e; }
}

.extras > [aria-pressed="true"] { background: #47196f; color: white; }

.copy-link { flex: none; font-weight: 600; color: #47196f; }
.link-field { width: 100%; word-break: break-all; field-sizing: fixed; }
.toasts { --toasts-inset: auto 1rem 88px auto; }

.ledger { display: flex; gap: 0; margin: 0; color: #47196f; text-align: center; line-height: 1.25; }
.ledger div { min-width: 58px; }
.ledger dt { margin: 0; font-size: 11px; color: inherit; }
.ledger dd { margin: 0; font-size: 17px; font-weight: 700; font-variant-numeric: tabular-nums; }
.ledger .acid { color: #bd1259; }
.ledger .alkali { color: #08693f; }

dialog .scale {
  display: flex;
  justify-content: space-between;
  padding: 6px 14px;
  border-radius: 16px;
  font-weight: 600;
  background: linear-gradient(90deg, #f8f48a, #9be05e, #2fc67e, #12a3ac, #2f5cc4, #47196f, #a62cae, #e6359a, #ff649c, #ff9cba, #ffcfe0);
}
dialog .scale :nth-child(2) { color: white; }

.invitation {
  position: fixed;
  left: 50%;
  bottom: 132px;
  translate: -50%;
  margin: 0;
  padding: 7px 16px;
  border-radius: 18px;
  background: #fffdf8e8;
  color: #47196f;
  white-space: nowrap;
  pointer-events: none;
  animation: retire 2s 20s forwards;
}
@keyframes retire { to { opacity: 0; } }

.reading {
  padding: 3px 12px;
  border-radius: 16px;
  background: #fffdf8;
  color: #47196f;
  font-weight: 600;
  font-variant-numeric: tabular-nums;
  white-space: nowrap;
  pointer-events: none;
  user-select: none;
}

/* A ribbon lies along the tray's top rim, clear of the jelly. */
.ribbon {
  position: fixed;
  top: 58px;
  left: 50%;
  translate: -50%;
  display: flex;
  align-items: center;
  gap: 8px;
  width: max-content;
  max-width: calc(100% - 8px);
  margin: 0;
  padding: 3px 16px;
  border-radius: 16px;
  box-shadow: 0 2px 6px #5a3c2860;
  font-weight: 600;
  pointer-events: none;
}
.ribbon svg { flex: none; }
.score { background: linear-gradient(90deg, #c4175f, #6b2a9e, #0b7a4b); color: white; animation: pop 0.9s; }
.damage { background: #fffdf8; color: #a30f4c; }

.confetti { position: fixed; inset: 0; overflow: hidden; pointer-events: none; }
.confetti i { position: absolute; top: -20px; width: 9px; height: 14px; border-radius: 2px; background: #ff649c; animation: flutter 3s ease-in; }
.confetti :nth-child(3n) { background: #2fc67e; animation-duration: 3.6s; --sway: -70px; }
.confetti :nth-child(4n) { background: #ffdf45; animation-duration: 2.5s; }
.confetti :nth-child(5n) { height: 9px; border-radius: 50%; background: #b48cf0; --sway: 15px; }
@keyframes flutter { to { translate: var(--sway, 60px) calc(100vh + 40px); rotate: 1 1 0.5 900deg; } }
@media (prefers-reduced-motion: reduce) { .confetti { display: none; } }

@media (max-width: 1440px) {
  .tool { gap: 6px; padding-inline: 10px; }
}

/* A touch screen's text is larger, so it needs these two sooner. */
@media (max-width: 1330px), (pointer: coarse) and (max-width: 1440px) {
  .roomy-only { display: none; }
  .extras > button { width: 44px; padding: 0; }
}

@media (max-width: 1200px), (pointer: coarse) and (max-width: 1260px) {
  .tool { flex-direction: column; gap: 2px; height: 54px; padding: 0 4px; border-radius: 14px; font-size: 11px; font-weight: 500; }
}

@media (max-width: 1130px) {
  .secrets, .label label, .gauge { font-size: 12px; }
}

/* Six tools only fit if a name may take two lines. */
@media (max-width: 860px) {
  .tool { display: grid; grid-template-rows: 20px 1fr; place-items: center; gap: 0; width: 54px; padding: 6px 0 2px; line-height: 1; white-space: normal; }
  .making .tool { width: auto; padding-inline: 4px; }
}

/* This is the width at which layout.stet leaves room for two rows above the tray and two below. */
@media (max-width: 760px) {
  main > header, main > footer { inset-inline: 10px; flex-wrap: wrap; align-content: center; }
  main > header { height: 82px; flex-direction: column; justify-content: center; }
  main > footer { height: 124px; gap: 8px; }
  .tools { width: 100%; gap: 4px; }
  .tool { flex: 1; min-width: 0; font-size: 10px; }
  /* Long figures mustn't push the buttons beside them onto a third row. */
  .ledger { flex: 1 1 0; min-width: 0; max-width: max-content; }
  .ledger div { min-width: 50px; }
  .extras { gap: 2px; }
  .label { width: 100%; margin-top: 2px; gap: 12px; }
  .label label { flex: 1; min-width: 0; }
  .gauge { flex-direction: column; gap: 3px; }
  .label input { flex: 1; min-width: 0; width: 0; }
  .secrets { margin: 0; }
  .secrets ul { display: none; }
  .toasts { --toasts-inset: auto 10px 130px auto; }

  /* A hunt's names are the maker's own, so they get a row. */
  main > .hunting { display: grid; grid-template-columns: minmax(0, 1fr) auto; gap: 0 8px; height: 76px; }
  .hunting h1 { line-height: 1.2; }
  .hunting .secrets { display: contents; }
  .hunting .secrets ul { display: flex; grid-column: 1 / 3; margin-top: -2px; scrollbar-width: none; }
  .hunting .secrets li { line-height: 20px; }
  .copy-link { grid-area: 1 / 2 / 3; height: 40px; padding: 0 10px; font-size: 12px; }
  .ribbon { top: 76px; gap: 4px; padding: 2px 8px; font-size: min(11px, 3vw); }
  .invitation { bottom: 156px; font-size: 12px; }
}
