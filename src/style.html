<style>
body { max-width: 42rem; margin: 0 auto; padding: 2rem 1rem; background: #fbf6ec; color: #2b2118;
  font: 1.05rem/1.5 Georgia, "Noto Serif", serif; }
body > header { padding-bottom: 1rem; border-bottom: 4px double #b9772e; text-align: center; }
h1 { margin: 0; font-size: 2.2rem; overflow-wrap: anywhere; }
h2 { margin: 2.2rem 0 .8rem; color: #7a4a12; font-size: 1rem; text-align: center;
  break-after: avoid; }
article { margin: .5rem 0; padding: .5rem .9rem; border-left: 4px solid var(--ink);
  border-radius: 0 .5rem .5rem 0; background: #fff; break-inside: avoid; --ink: #6b6157; }
article b { color: var(--ink); }
time { color: #6b6157; font-size: .85rem; }
.text { margin: 0; white-space: pre-wrap; overflow-wrap: anywhere; }
.media .text { color: #6b6157; font-style: italic; }
article.notice { border: 0; background: none; color: #6b6157; font-size: .9rem; text-align: center;
  --ink: #6b6157; }
.ink0 { --ink: #0b6b3a; } .ink1 { --ink: #a3341f; } .ink2 { --ink: #24508f; }
.ink3 { --ink: #7b3a86; } .ink4 { --ink: #8a5a00; } .ink5 { --ink: #0d6670; }
footer { margin-top: 3rem; border-top: 1px solid #d9c7a6; color: #6b6157; font-size: .85rem; }
@media print { body { background: none; } }
</style>
