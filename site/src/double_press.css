/* It's this wide because a finger's second tap strays from its first. */
.cover { position: fixed; z-index: 100; width: 6rem; height: 6rem; translate: -50% -50% }
