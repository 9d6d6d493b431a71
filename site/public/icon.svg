<svg xmlns="http://www.w3.org/2000/svg" viewBox="0 0 32 32">
  <rect width="32" height="32" rx="7" fill="#11151b"/>
  <rect x="4" y="9" width="11" height="14" rx="2" fill="#3b86cf"/>
  <rect x="20" y="9" width="8" height="14" rx="2" fill="#35a065"/>
  <rect x="16.5" y="4" width="2" height="24" fill="#ffc14d"/>
</svg>
