.village { --portrait: 15cqw; container-type: inline-size; position: relative; width: 100%; max-width: 23rem; margin-inline: auto; }
.village > svg { display: block; width: 100%; }
.spot { position: absolute; display: grid; translate: -50% -50%; }

.name {
  position: absolute;
  top: 100%;
  left: 50%;
  font-size: 0.7rem;
  font-weight: 600;
  line-height: 1.25;
  white-space: nowrap;
  translate: -50%;
}

.upper .name { top: auto; bottom: 100%; }

.chair {
  display: grid;
  place-content: center;
  justify-items: center;
  width: var(--portrait);
  height: var(--portrait);
  border-radius: 50%;
  background: var(--green);
  color: #fff;
  font-size: 3.6cqw;
  font-weight: 700;
  line-height: 1.1;
}

.grudge-arrow { fill: none; stroke: #a35a10; stroke-width: 0.9; stroke-linecap: round; stroke-linejoin: round; }
.at-chair { stroke: var(--red); }
