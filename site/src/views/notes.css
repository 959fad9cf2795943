header { display: flex; flex-wrap: wrap; align-items: center; justify-content: space-between; gap: 0 16px; margin-top: -4px; }
.page { margin: 0; padding: 10px 0 0; }
ul, li, p { margin: 0; padding: 0; list-style: none; }
small { color: var(--muted-foreground); font-size: 13px; }

.across { display: grid; grid-template-columns: repeat(auto-fit, minmax(132px, 1fr)); gap: 10px; }
.across li { display: grid; align-content: start; gap: 4px; font-size: 14px; line-height: 1.3; }
.heading { --portrait: 30px; display: flex; align-items: center; gap: 6px; }
.emptied { opacity: 0.55; }

/* Two rivals to a row leave each one's tubes a line of their own, which keeps the page short. */
.rivals { grid-template-columns: repeat(auto-fit, minmax(min(100%, max(280px, 40%)), 1fr)); gap: 8px 16px; }
.rivals li { gap: 0; font-size: 13px; }
.rivals .heading { --portrait: 20px; font-size: 14px; }

.clues { display: grid; gap: 6px; font-size: 14px; }
.clues li { display: flex; flex-wrap: wrap; align-items: center; gap: 4px 8px; }

.tag {
  flex: none;
  width: 34px;
  border-radius: 7px;
  background: linear-gradient(90deg, var(--wax) 22%, var(--paper) 0 78%, var(--wax) 0);
  color: var(--ink);
  font: 700 13px/20px var(--font-sans);
  text-align: center;
}
