.award { font-size: 2.4rem; line-height: 0 }

@media (max-height: 400px) {
  .award { font-size: 1.5rem }
}
