@import "stet/look";

/* The green of a coffee leaf, on warm paper. Red is kept for amounts that nobody could sign for. */
@palette { color: #2f6b45; gray: warm }

:root {
  --font-heading: "Iowan Old Style", Charter, Georgia, serif;
  --gap-text: light-dark(#a3201a, #ff9d94);
  --gap-background: color-mix(in oklab, var(--destructive) 9%, var(--background));
}

/* The frame */
.brand { font-family: var(--font-heading) }
.account { flex-wrap: nowrap }
.account a { flex-wrap: nowrap; min-width: 0; color: inherit; text-decoration: none }
.account .wide-only { overflow: hidden; text-overflow: ellipsis; white-space: nowrap }

/* Signing in */
.lobby { max-width: 28rem; padding-top: 12vh }
.lobby .brand { display: flex; gap: .5rem; align-items: center; justify-content: center; font-size: 1.6rem; text-decoration: none }
.sign-in { width: 100%; max-width: 24rem; margin-inline: auto }
.signed-out { visibility: hidden }
.sign-in-again { width: 26rem; border: 0; background: none; box-shadow: none }
.sign-in-again[open] { display: grid; gap: 1rem }
.sign-in-again > .row { order: -1 }
.sign-in-again::backdrop { background: var(--background) }

/* Shared parts */
.nameplate { display: flex; align-items: center; gap: .65rem; min-width: 0 }
.nameplate > div { display: grid; min-width: 0; line-height: 1.3; overflow-wrap: anywhere }
.nameplate .name { font-weight: 550 }
.nameplate small { white-space: normal; color: var(--muted-foreground); font-weight: 400 }
.actions { flex: none; display: flex; gap: .15rem }
.form-dialog { width: 34rem; text-align: start; white-space: normal; font-weight: 400 }
.form-dialog h2 { margin-bottom: 1rem }
.pair { display: grid; grid-template-columns: repeat(2, minmax(0, 1fr)); gap: .75rem; align-items: start }
.standing-gaps p { margin: 0 }
.standing-gaps strong { margin: 0; display: block }
.shortfalls { display: grid; gap: .35rem; padding: 0; list-style: none }
.shortfalls li { display: flex; flex-wrap: wrap; gap: .1rem 1rem; margin: 0; padding: .55rem .8rem; border-radius: var(--radius); background: var(--gap-background) }
.shortfalls a { min-width: 8.5rem; color: inherit }
.shortfalls strong { color: var(--gap-text) }
.impact { display: grid; gap: .4rem; margin-top: .5rem; font-size: .9rem }

/* Absences, departments and the account */
.absences { display: grid; gap: .75rem; padding: 0; list-style: none }
.absences > li { display: flex; align-items: start; gap: .5rem; margin: 0 }
.absences .period { font-size: 1.1rem }
.absences > li > :first-child { flex: 1; min-width: 0 }
.absences .about { color: var(--muted-foreground); overflow-wrap: anywhere }
.departments :is(.list, form.row), .password-form { max-width: 30rem }
.departments li { align-items: center; padding-block: .35rem }
.departments .actions { margin-inline-start: auto }

/* Contracts */
.standing { display: grid; justify-items: start; gap: .2rem; font-size: .85rem }
.contracts > li { flex-wrap: wrap; align-items: center }
.contracts > li > :first-child { flex: 1 1 14rem; min-width: 0; overflow-wrap: anywhere }
.contracts .standing { flex: 0 0 12.5rem }
.stranded h2 a { color: var(--gap-text) }
.stranded .contracts, .left-over .list { max-height: 21rem; overflow-y: auto }
.left-over li > div { min-width: 0; overflow-wrap: anywhere }
td .standing { margin-block: .35rem }
.find-stand-in { margin-bottom: .35rem }
.offers > li { align-items: center }

/* A message can name any number of contracts, so a long one scrolls. */
.toast { max-height: 40dvh; overflow-y: auto; overflow-wrap: anywhere; align-items: safe center }
.toast button { position: sticky; top: 0 }
