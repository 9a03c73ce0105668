@import "stet/look";

@palette { color: #1d5c96 }

:root {
  --copper: #b4652b;
  --tone: #157a45;
  --silence: #46515e;
  --fault: #c4291f;
  --waste: #e09a12;
  --sky: linear-gradient(#cfe6f8, #f1f8fd);
  --grass: #8fbb72;
  --soil: #f3e9d9;
}

@media screen and (prefers-color-scheme: dark) {
  :root {
    --copper: #d98c4f;
    --tone: #57d08f;
    --silence: #a9b4c2;
    --fault: #ff8175;
    --waste: #e8b03d;
    --sky: linear-gradient(#101d33, #223853);
    --grass: #41633a;
    --soil: #2b251d;
  }
}

/* What's scrolled into sight, such as a refusal, has to clear the bars at the top and the foot. */
html { scroll-padding-block: 5rem }

.sign-in { width: 100%; max-width: 24rem; margin-inline: auto }
.signed-out { visibility: hidden }
.sign-in-again { width: 26rem; border: 0; background: none; box-shadow: none }
.sign-in-again[open] { display: grid; gap: 1rem }
.sign-in-again > .row { order: -1 }
.sign-in-again::backdrop { background: var(--background) }
fieldset[name=code] { display: contents }
h1 { overflow-wrap: anywhere }

/* Headings wrap, so that a table's last columns stay in sight in a middling window. */
.flow thead :is(th, button) { white-space: normal }
.flow thead button { height: auto; text-align: inherit }
