.flutter { opacity: 0 }

@media (prefers-reduced-motion: no-preference) {
  .flutter { animation: flutter 1.6s ease-out 3 }
}

@keyframes flutter {
  10%, 60% { opacity: 1 }
  to { transform: translateY(-150px) scale(1.8) }
}
